#!/usr/bin/env python3
"""Starts the built server on a data folder that the first release saved.

In first_release.zip, two requests were delivered to one agency at 2026-11-23T10:00, and each gained a
day when 2026-11-27 was made a holiday. Then one was answered, and the other was extended by 2 days."""
import json, os, pathlib, subprocess, urllib.request, zipfile

ANSWERED = "/api/requests/0664781c3d00c8dc66c3d9d46f13209e"
PENDING = "/api/requests/0664781c3d04b0c15f347d66b6ddff62"
browser = urllib.request.build_opener(urllib.request.ProxyHandler({}))
headers = {"content-type": "application/json"}


def call(method, path, body=None):
    data = None if body is None else json.dumps(body).encode()
    response = browser.open(urllib.request.Request(os.environ["URL"] + path, data, headers, method=method), timeout=60)
    if cookie := response.getheader("set-cookie"):
        headers["cookie"] = cookie.split(";")[0]
    return json.loads(response.read() or "null")


zipfile.ZipFile(pathlib.Path(__file__).with_name("first_release.zip")).extractall("old_data")
settings = dict(os.environ, DATA="old_data", SMTP="log", MAIL_FROM="board@example.com")
server = subprocess.Popen([os.environ["PROGRAM"]], env=settings, stdout=subprocess.PIPE,
                          stderr=open("server.log", "a"))
try:
    assert server.stdout.readline().startswith(b"ready"), open("server.log").read()
    call("POST", "/api/login", {"email": "chief@example.com", "password": "a long password"})
    answered, pending = call("GET", ANSWERED), call("GET", PENDING)
    assert answered["request"]["deadline"] == "2026-12-02", answered
    assert pending["request"]["deadline"] == "2026-12-04", pending
    assert pending["request"]["delivered_at"] == "2026-11-23T10:00:00", pending
    assert [(entry["event"], entry.get("days"), entry["note"]) for entry in pending["history"]] == [
        ("extended_by_calendar", None, "Days left went from -27 to -26."), ("extended", 2, "")], pending

    [agency] = call("GET", "/api/agencies")["agencies"]
    call("PUT", "/api/agencies/" + agency.pop("id"), dict(agency, holidays=[]))
    assert call("GET", ANSWERED) == answered
    assert call("POST", PENDING + "/answer", {})["request"]["deadline"] == "2026-12-02"
finally:
    server.kill()
