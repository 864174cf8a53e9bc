#!/usr/bin/env python3
"""Downloads the spreadsheet from the built server, after a flood of the longest written answers.
Run it from the project's top.

A survey would take half an hour to let them in, so a copy of the server that has no limit on visits
a minute saves them, and then the real one is started on its data."""
import contextlib, csv, io, json, os, pathlib, re, shutil, socket, subprocess, sys, tempfile, time
import urllib.error, urllib.request, uuid
from concurrent.futures import ThreadPoolExecutor

QUESTIONS, VISITS, ANSWER = 12, 5_500, "😀" * 500
ADMIN = {"email": "admin@example.com", "password": "a-long-test-password"}

with socket.create_server(("127.0.0.1", 0)) as free:
    PORT = free.getsockname()[1]
URL = f"http://127.0.0.1:{PORT}"


def built(project):
    subprocess.run(["stet", "build"], cwd=project, check=True)
    return project / "tmp/main"


def without_limit(copy):
    shutil.copytree(".", copy, ignore=shutil.ignore_patterns(".git", "tmp", "out", "data"))
    gallery = copy / "src/gallery.stet"
    source, count = re.subn(r"(const max_visits_a_minute = )200", r"\g<1>1_000_000", gallery.read_text())
    assert count == 1
    gallery.write_text(source)
    return copy


@contextlib.contextmanager
def server(program, data):
    settings = {"PORT": str(PORT), "DATA": str(data), "ADMIN_EMAIL": ADMIN["email"], "ADMIN_PASSWORD": ADMIN["password"]}
    process = subprocess.Popen([program], env={**os.environ, **settings}, stderr=subprocess.DEVNULL)
    try:
        for _ in range(600):
            with contextlib.suppress(OSError), urllib.request.urlopen(f"{URL}/healthz"):
                break
            time.sleep(0.1)
        admin = urllib.request.build_opener(urllib.request.HTTPCookieProcessor())
        call(admin, "account/sign_in", **ADMIN)
        yield admin
    finally:
        process.terminate()
        process.wait()


def call(client, name, **arguments):
    headers = {"content-type": "application/json", "idempotency-key": str(uuid.uuid4()), "origin": URL}
    request = urllib.request.Request(f"{URL}/_calls/{name}", json.dumps(arguments).encode(), headers)
    with client.open(request, timeout=60) as reply:
        return json.loads(reply.read() or "null")


def visit(survey):
    ticket = call(stranger, "gallery/begin", survey_id=survey)["ticket"]
    for position in range(QUESTIONS):
        call(stranger, "gallery/answer", ticket=ticket, position=position, given={"wrote": ANSWER})


def check_download(client, survey, reason):
    with client.open(f"{URL}/surveys/{survey}/visits.csv", timeout=120) as reply:
        rows = csv.reader(io.TextIOWrapper(reply, "utf-8-sig", newline=""))
        headings = next(rows)
        assert (headings[0], len(headings)) == ("Visit", 6 + QUESTIONS + 1)
        numbers = [int(row[0]) for row in rows if row[6:] == [ANSWER] * QUESTIONS + [reason]]
        assert numbers == list(range(1, VISITS + 1)) and rows.line_num == VISITS + 1


stranger = urllib.request.build_opener()
with tempfile.TemporaryDirectory() as folder:
    data = pathlib.Path(folder, "data")
    with server(built(without_limit(pathlib.Path(folder, "copy"))), data) as admin:
        survey = call(admin, "surveys/add", title="Flooded")
        for _ in range(QUESTIONS):
            call(admin, "questions/add", survey_id=survey, asked={"prompt": "Well?", "format": "written"})
        call(admin, "surveys/open", seen=call(admin, "surveys/one", id=survey))
        with ThreadPoolExecutor(8) as pool:
            list(pool.map(visit, [survey] * VISITS))

    with server(built(pathlib.Path.cwd()), data) as admin:
        check_download(admin, survey, "")
        always = {"from": "2000-01-01T00:00:00Z", "to": "9999-01-01T00:00:00Z"}
        call(admin, "entries/add", survey_id=survey, cover={"stretch": always}, reason="Flood")
        check_download(admin, survey, "Flood")
        try:
            check_download(stranger, survey, "Flood")
            sys.exit("A stranger downloaded the spreadsheet.")
        except urllib.error.HTTPError as refusal:
            assert refusal.code == 401

print(f"All {VISITS} rows were downloaded.")
