#!/usr/bin/env python3
"""Starts the built server on data that earlier releases saved, which releases/README.md describes."""
import contextlib, pathlib
from board import Server, log_in

ANSWERED = "/api/requests/0664781c3d00c8dc66c3d9d46f13209e"
PENDING = "/api/requests/0664781c3d04b0c15f347d66b6ddff62"
SECOND_PENDING = "/api/requests/06647a80fad998636612a299baaa1aad"
THIRD_OVERDUE = "/requests/06647b346193c844a10abe811b0bbd61"
FOURTH_OVERDUE = "/api/requests/06647c6b62cb982ea37535d29e113213"
FIFTH_PENDING = "/api/requests/06647e607f63106ea5682fe0ceb26a46"


@contextlib.contextmanager
def started_on(release, **settings):
    """Unless the settings say otherwise, the start names no chief."""
    saved = pathlib.Path(__file__).with_name("releases") / release
    with Server(saved, **{"CHIEF_EMAIL": "", "CHIEF_PASSWORD": "", **settings}) as server:
        yield server, log_in("chief")


def check_pending(chief, path):
    pending = chief.call("GET", path)
    assert pending["request"]["deadline"] == "2026-12-04", pending
    assert pending["request"]["delivered_at"] == "2026-11-23T10:00:00", pending
    assert [(entry["event"], entry.get("days"), entry["note"]) for entry in pending["history"]] == [
        ("extended_by_calendar", None, "Days left went from -27 to -26."), ("extended", 2, "")], pending


def set_holidays(chief, holidays, **more):
    [agency] = chief.call("GET", "/api/agencies")["agencies"]
    chief.call("PUT", "/api/agencies/" + agency.pop("id"), dict(agency, holidays=holidays, **more))


with started_on("first") as (_, chief):
    answered = chief.call("GET", ANSWERED)
    assert answered["request"]["deadline"] == "2026-12-02", answered
    check_pending(chief, PENDING)

    set_holidays(chief, [])
    assert chief.call("GET", ANSWERED) == answered
    assert chief.call("POST", PENDING + "/answer", {})["request"]["deadline"] == "2026-12-02"

with started_on("first_at_23_59") as (_, chief):
    for id, dates in [("06648161e98688ee9f115e3b2a5823ea", ["answered", "2027-01-06", "2027-01-13"]),
                      ("06648161eb0d287bc04acc3bf519f4cb", ["filed", "2027-01-05", "2027-01-12"])]:
        request = chief.call("GET", f"/api/requests/{id}")["request"]
        assert [request[it] for it in ["status", "received_on", "deadline"]] == dates, request

with started_on("second") as (_, chief):
    check_pending(chief, SECOND_PENDING)

    set_holidays(chief, ["2026-11-25", "2026-11-26", "2026-11-27"], record_extensions=True)
    events = [entry["event"] for entry in chief.call("GET", SECOND_PENDING)["history"]]
    assert events == ["extended_by_calendar", "extended", "extended_by_calendar"], events

with started_on("third") as (server, chief):
    old_row = ("Extended by a correction of the agency&#39;s calendar"
               "<small>Days left went from -18 to -17.</small>")
    assert old_row in chief.text("GET", THIRD_OVERDUE)

    server.until(lambda: "your request to City Clerk" in server.log())  # the reminder that was waiting

    set_holidays(chief, ["2026-12-08", "2026-12-25"], record_extensions=True)
    old, new = chief.call("GET", "/api" + THIRD_OVERDUE)["history"]
    assert old == {"at": "2027-01-07T13:56:22.830Z", "by": "chief@example.com",
                   "event": "extended_by_calendar", "note": "Days left went from -18 to -17."}, old
    assert new["deadline"] == {"before": "2026-12-14", "after": "2026-12-15"}, new
    assert old_row in chief.text("GET", THIRD_OVERDUE)

with started_on("fourth") as (_, chief):
    listed = chief.call("GET", "/api/requests")["requests"]
    assert [(it["subject"], it["chase_on"]) for it in listed] == [("B", "2026-12-15"), ("A", "2027-01-13")], listed
    assert listed[0]["needs_chasing"]
    assert not chief.call("POST", FOURTH_OVERDUE + "/follow-up", {})["request"]["needs_chasing"]

with started_on("fifth") as (_, chief):
    saved = chief.call("GET", FIFTH_PENDING)
    assert [saved["request"][it] for it in ["deadline", "chase_on"]] == ["2026-12-16", "2027-02-01"], saved
    assert [entry["event"] for entry in saved["history"]] == ["extended", "followed_up", "deadline_moved"], saved

    corrected = chief.call("POST", FIFTH_PENDING + "/correct-delivery", {"delivered_at": "2026-12-07T09:00"})
    assert [corrected["request"][it] for it in ["deadline", "chase_on"]] == ["2026-12-15", "2027-02-01"], corrected
    *earlier, entry = corrected["history"]
    assert earlier == saved["history"], corrected
    assert entry["delivered_at"] == {"before": "2026-12-08T10:00:00", "after": "2026-12-07T09:00:00"}, entry

# Of two chiefs that are already there, the one who is named stays, and both do if neither is.
for named, roles in [("chief@example.com", ["chief", "editor"]), ("Second@Example.com", ["editor", "chief"]),
                     ("nobody@example.com", ["chief", "chief"])]:
    with started_on("third", CHIEF_EMAIL=named) as (_, chief):
        people = chief.call("GET", "/api/people")["people"]
        assert [person["role"] for person in people] == roles, (named, people)
