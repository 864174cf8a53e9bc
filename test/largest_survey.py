#!/usr/bin/env python3
"""Runs the largest survey through the built server: twelve written questions, and a minute's worth
of visitors, eight at a time, who give the longest answers. It then restarts the server and reads
the results back, sets every visit aside, and undoes that."""
import os
from concurrent.futures import ThreadPoolExecutor
from built_server import QUESTIONS, open_largest_survey, server, visit

PROGRAM, PORT = os.environ["PROGRAM"], os.environ["PORT"]
VISITS, ANSWER = 195, "é" * 500

with server(PROGRAM, PORT, "data") as (admin, stranger):
    survey = open_largest_survey(admin)

    # Fifteen visitors answer nothing, fifteen answer one question, and so on up to all twelve.
    with ThreadPoolExecutor(8) as pool:
        list(pool.map(lambda number: visit(stranger, survey, [ANSWER] * (number % 13)), range(VISITS)))

with server(PROGRAM, PORT, "data") as (admin, _):
    tally = admin.call("results/of_survey", id=survey)["tally"]
    assert (tally["visits"], tally["finished"]) == (VISITS, 15), tally
    assert tally["by_position"] == [{"reached": VISITS - 15 * n, "quit": 15} for n in range(QUESTIONS)]
    assert [row[0]["reached"] for row in tally["cells"]] == [17] * 3 + [16] * 9
    rows = list(admin.spreadsheet(survey))
    assert len(rows) == VISITS + 1
    assert sum(row.count(ANSWER) for row in rows) == 15 * sum(range(13))

    # The widest stretch and the longest reason. London was 75 seconds behind UTC in the year 1.
    always, reason = {"from": "0001-01-01T00:01:15Z", "to": "9999-12-31T23:59:00Z"}, "é" * 100
    entry = admin.call("entries/add", survey_id=survey, cover={"stretch": always}, reason=reason)
    results = admin.call("results/of_survey", id=survey)
    assert (results["tally"]["visits"], results["underway"], results["set_aside"]) == (0, 0, VISITS)
    listed = admin.call("visits/list", survey_id=survey, within=always, query={"page_size": 1000})
    assert [visit["reasons"] for visit in listed["rows"]] == [[reason]] * VISITS
    admin.call("entries/undo", survey_id=survey, id=entry)
    assert admin.call("results/of_survey", id=survey)["tally"] == tally
