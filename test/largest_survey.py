#!/usr/bin/env python3
"""Runs the largest survey through the built server: twelve written questions, and a minute's worth
of visitors, eight at a time, who give the longest answers. It then restarts the server and reads
the results back, sets every visit aside, and undoes that."""
import contextlib, csv, io, json, os, subprocess, time, urllib.request, uuid
from concurrent.futures import ThreadPoolExecutor

URL = os.environ["URL"]
QUESTIONS, VISITS, ANSWER = 12, 195, "é" * 500
ADMIN = {"email": "admin@example.com", "password": "a-long-test-password"}


@contextlib.contextmanager
def server(**settings):
    process = subprocess.Popen([os.environ["PROGRAM"]], env={**os.environ, **settings})
    try:
        for _ in range(300):
            with contextlib.suppress(OSError), urllib.request.urlopen(f"{URL}/healthz"):
                break
            time.sleep(0.1)
        yield
    finally:
        process.terminate()
        process.wait()


def call(client, name, **arguments):
    headers = {"content-type": "application/json", "idempotency-key": str(uuid.uuid4()), "origin": URL}
    request = urllib.request.Request(f"{URL}/_calls/{name}", json.dumps(arguments).encode(), headers)
    with client.open(request, timeout=30) as reply:
        return json.loads(reply.read() or "null")


def signed_in():
    client = urllib.request.build_opener(urllib.request.HTTPCookieProcessor())
    call(client, "account/sign_in", **ADMIN)
    return client


def visit(survey, answer_count):
    visitor = urllib.request.build_opener()
    ticket = call(visitor, "gallery/begin", survey_id=survey)["ticket"]
    for position in range(answer_count):
        call(visitor, "gallery/answer", ticket=ticket, position=position, given={"wrote": ANSWER})
    call(visitor, "gallery/leave", ticket=ticket)


with server(ADMIN_EMAIL=ADMIN["email"], ADMIN_PASSWORD=ADMIN["password"]):
    admin = signed_in()
    survey = call(admin, "surveys/add", title="The largest")
    for _ in range(QUESTIONS):
        call(admin, "questions/add", survey_id=survey, asked={"prompt": "?" * 200, "format": "written"})
    call(admin, "surveys/open", seen=call(admin, "surveys/one", id=survey))

    # Fifteen visitors answer nothing, fifteen answer one question, and so on up to all twelve.
    with ThreadPoolExecutor(8) as pool:
        list(pool.map(lambda number: visit(survey, number % 13), range(VISITS)))

with server():
    admin = signed_in()
    tally = call(admin, "results/of_survey", id=survey)["tally"]
    assert (tally["visits"], tally["finished"]) == (VISITS, 15), tally
    assert tally["by_position"] == [{"reached": VISITS - 15 * n, "quit": 15} for n in range(QUESTIONS)]
    assert [row[0]["reached"] for row in tally["cells"]] == [17] * 3 + [16] * 9
    with admin.open(f"{URL}/surveys/{survey}/visits.csv") as reply:
        rows = list(csv.reader(io.StringIO(reply.read().decode("utf-8-sig"))))
    assert len(rows) == VISITS + 1
    assert sum(row.count(ANSWER) for row in rows) == 15 * sum(range(13))

    # The widest stretch and the longest reason. London was 75 seconds behind UTC in the year 1.
    always, reason = {"from": "0001-01-01T00:01:15Z", "to": "9999-12-31T23:59:00Z"}, "é" * 100
    entry = call(admin, "entries/add", survey_id=survey, cover={"stretch": always}, reason=reason)
    results = call(admin, "results/of_survey", id=survey)
    assert (results["tally"]["visits"], results["underway"], results["set_aside"]) == (0, 0, VISITS)
    listed = call(admin, "visits/list", survey_id=survey, within=always, query={"page_size": 1000})
    assert [visit["reasons"] for visit in listed["rows"]] == [[reason]] * VISITS
    call(admin, "entries/undo", survey_id=survey, id=entry)
    assert call(admin, "results/of_survey", id=survey)["tally"] == tally
