#!/usr/bin/env python3
"""Gives 800 of one agency's requests the most extensions that are allowed, and 50 of them the most
follow-ups and corrections too. That's more in all than one call may hold in memory or save, and this
checks that the server still does its work. It takes some minutes, so the gate doesn't run it:

    stet build && PROGRAM=tmp/main slow/long_histories.py"""
import pathlib, sys, uuid
from concurrent.futures import ThreadPoolExecutor

sys.path.append(str(pathlib.Path(__file__).resolve().parent.parent / "test"))
from board import Server, log_in

REQUESTS, MAX_EXTENSIONS, LONGEST_NOTE = 800, 100, "\N{NEWSPAPER}" * 1000
FOLLOWED_UP, MAX_FOLLOW_UPS, MAX_CORRECTIONS = 50, 200, 20


def new_key():
    return {"idempotency-key": str(uuid.uuid4())}


with Server():
    chief = log_in("chief")
    agency = {"name": "City Clerk", "time_zone": "America/New_York", "closes_at": "17:00",
              "days_to_answer": 5, "holidays": []}
    agency_id = chief.call("POST", "/api/agencies", agency, 201)["id"]
    request = {"agency_id": agency_id, "subject": "Contracts", "method": "mail",
               "delivered_at": "2026-11-23T10:00"}

    def add_request(_):
        id = chief.call("POST", "/api/requests", request, 201)["request"]["id"]
        for _ in range(MAX_EXTENSIONS):
            chief.text("POST", f"/api/requests/{id}/extend", {"days": 1, "note": LONGEST_NOTE})
        return id

    def follow_up(id):
        for _ in range(MAX_FOLLOW_UPS):
            chief.text("POST", f"/api/requests/{id}/follow-up", {"note": LONGEST_NOTE}, headers=new_key())

    def correct(id):
        for day in range(MAX_CORRECTIONS, 0, -1):
            chief.text("POST", f"/api/requests/{id}/correct-delivery",
                       {"delivered_at": f"2026-11-{day:02}T10:00", "note": LONGEST_NOTE}, headers=new_key())

    with ThreadPoolExecutor(8) as pool:
        ids = list(pool.map(add_request, range(REQUESTS)))
        list(pool.map(follow_up, ids[-FOLLOWED_UP:]))
        list(pool.map(correct, ids[-FOLLOWED_UP:]))
    assert chief.text("GET", f"/requests/{ids[-1]}").count(LONGEST_NOTE) == (
        MAX_EXTENSIONS + MAX_FOLLOW_UPS + MAX_CORRECTIONS)
    for path in ["/", "/api/requests", "/api/requests.csv"]:
        assert chief.text("GET", path).count("Contracts") == len(ids)

    # A past holiday and corrected terms give every request more days.
    edited = dict(agency, holidays=["2026-11-26"], days_to_answer=20, version=1,
                  record_extensions=True, correct_pending=True)
    chief.text("PUT", f"/api/agencies/{agency_id}", edited)
    history = chief.call("GET", f"/api/requests/{ids[-1]}")["history"]
    assert [entry["event"] for entry in history] == (
        ["extended"] * MAX_EXTENSIONS + ["followed_up"] * MAX_FOLLOW_UPS
        + ["delivery_corrected"] * MAX_CORRECTIONS + ["extended_by_calendar"])
    chief.text("POST", f"/api/requests/{ids[-1]}/answer", {"note": LONGEST_NOTE})
