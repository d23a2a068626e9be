#!/usr/bin/env python3
"""Tries the largest board, on which every request is decades overdue and has a promise. It can take over a
minute, so the gate doesn't run it:

    stet build && PROGRAM=tmp/main slow/overdue_board.py"""
import csv, io, pathlib, sys
from concurrent.futures import ThreadPoolExecutor

sys.path.append(str(pathlib.Path(__file__).resolve().parent.parent / "test"))
from board import Server
from full_board import MAX_PENDING, FullBoard, days_from_today

with Server() as server:
    full = FullBoard()
    full.give_more_days()
    full.correct_terms()
    server.kill()
    server.start()

    def replace_request(id):
        full.chief.call("POST", f"/api/requests/{id}/withdraw", {})
        late = full.chief.call("POST", "/api/requests", dict(full.request, delivered_at="1971-01-04T10:00"), 201)
        full.chief.call("POST", f"/api/requests/{late['request']['id']}/follow-up",
                        {"promised_on": days_from_today(300), "note": "x" * 1000})

    with ThreadPoolExecutor(16) as pool:
        list(pool.map(replace_request, full.ids))
    full.edit_agency(holidays=full.agency["holidays"][:500], version=3)
    for query in ["", "?mine=true"]:
        page = full.timed("GET", "/" + query)
        assert page.count("Promised by") == MAX_PENDING and "Waiting (10,000)" in page
        assert full.timed("GET", "/api/requests" + query).count('"promised_on"') == MAX_PENDING
    assert all(all(row[-3:]) for row in csv.reader(io.StringIO(full.timed("GET", "/api/requests.csv"))))

    server.shut_down()
