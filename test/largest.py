#!/usr/bin/env python3
"""Fills the built server to its limits, and checks that every route still answers and that the data
outlasts a kill. The tests in src/ cover behavior."""
import csv, io, json
from board import Server
from full_board import MAX_AGENCIES, MAX_PENDING, FullBoard


def read_event(stream):
    while (line := stream.readline()) != b"event: changed\n":
        assert line, "the stream ended"


with Server() as server:
    full = FullBoard()
    chief, ids, timed = full.chief, full.ids, full.timed
    assert "withdraw one, and try again." in chief.text("POST", "/api/requests", full.request, 409)
    assert "edit it instead." in chief.text("POST", "/api/agencies", dict(full.agency, name="One too many"), 409)

    with chief.send("GET", "/api/changes") as stream:
        read_event(stream)
        full.give_more_days()
        read_event(stream)
        full.correct_terms()
        read_event(stream)

    server.kill()
    server.start()
    history = json.loads(timed("GET", f"/api/requests/{ids[-1]}"))["history"]
    assert [entry["event"] for entry in history] == ["extended", "extended", "extended_by_calendar", "deadline_moved"]
    assert len(json.loads(timed("GET", "/api/requests"))["requests"]) == MAX_PENDING
    assert len(json.loads(timed("GET", "/api/agencies"))["agencies"]) == MAX_AGENCIES
    assert len(list(csv.reader(io.StringIO(timed("GET", "/api/requests.csv"))))) == 1 + MAX_PENDING
    assert timed("GET", "/").count("working days left") == MAX_PENDING
    for path in ["/agencies", f"/agencies/{full.agency_id}", f"/requests/{ids[0]}", "/people"]:
        timed("GET", path)

    # The most corrections, the last of which goes back as far as a delivery can. In New York that's
    # 19:00 on the day before, which is just in time.
    correct = f"/api/requests/{ids[0]}/correct-delivery"
    for year in range(2020, 2001, -1):
        chief.call("POST", correct, {"delivered_at": f"{year}-01-05T10:00", "note": "x" * 1000})
    earliest = {"delivered_at": "1970-01-01T00:00Z"}
    assert json.loads(timed("POST", correct, earliest))["request"]["received_on"] == "1969-12-31"
    assert "too_many_corrections" in chief.text("POST", correct, earliest, 409)

    server.shut_down()
