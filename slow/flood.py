#!/usr/bin/env python3
"""Downloads the spreadsheet from the built server, after a flood of the longest written answers.
Run it from the project's top.

A survey would take half an hour to let them in, so a copy of the server that has no limit on visits
a minute saves them, and then the real one is started on its data."""
import pathlib, re, shutil, socket, subprocess, sys, tempfile, urllib.error
from concurrent.futures import ThreadPoolExecutor

sys.path.insert(0, "test")
from built_server import QUESTIONS, open_largest_survey, server, visit

VISITS, ANSWER = 5_500, "😀" * 500
LOG = subprocess.DEVNULL  # It would have a line for each of the flood's calls.

with socket.create_server(("127.0.0.1", 0)) as free:
    PORT = free.getsockname()[1]


def built(project):
    subprocess.run(["stet", "build"], cwd=project, check=True)
    return project / "tmp/main"


def without_limit(copy):
    shutil.copytree(".", copy, ignore=shutil.ignore_patterns(".git", "tmp", "out", "data"))
    gallery = copy / "src/gallery.stet"
    source, count = re.subn(r"(const max_visits_a_minute = )200", r"\g<1>1_000_000", gallery.read_text())
    assert count == 1
    gallery.write_text(source)
    return copy


def check_download(client, survey, reason):
    rows = client.spreadsheet(survey)
    headings = next(rows)
    assert (headings[0], len(headings)) == ("Visit", 6 + QUESTIONS + 1)
    numbers = []
    for row in rows:
        assert row[6:] == [ANSWER] * QUESTIONS + [reason]
        numbers.append(int(row[0]))
    assert numbers == list(range(1, VISITS + 1))


with tempfile.TemporaryDirectory() as folder:
    data = pathlib.Path(folder, "data")
    with server(built(without_limit(pathlib.Path(folder, "copy"))), PORT, data, LOG) as (admin, stranger):
        survey = open_largest_survey(admin)
        with ThreadPoolExecutor(8) as pool:
            list(pool.map(lambda _: visit(stranger, survey, [ANSWER] * QUESTIONS), range(VISITS)))

    with server(built(pathlib.Path.cwd()), PORT, data, LOG) as (admin, stranger):
        check_download(admin, survey, "")
        always = {"from": "2000-01-01T00:00:00Z", "to": "9999-01-01T00:00:00Z"}
        admin.call("entries/add", survey_id=survey, cover={"stretch": always}, reason="Flood")
        check_download(admin, survey, "Flood")
        try:
            check_download(stranger, survey, "Flood")
            sys.exit("A stranger downloaded the spreadsheet.")
        except urllib.error.HTTPError as refusal:
            assert refusal.code == 401

print(f"All {VISITS} rows were downloaded.")
