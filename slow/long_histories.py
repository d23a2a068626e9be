#!/usr/bin/env python3
"""Gives 800 of one agency's requests the most extensions that are allowed, and 50 of them the most
follow-ups and corrections too. That's more in all than one call may hold in memory or save, and this
checks that the server still does its work. It takes some minutes, so the gate doesn't run it:

    stet build && PROGRAM=tmp/main slow/long_histories.py"""
import http.client, json, os, subprocess, tempfile, uuid
from concurrent.futures import ThreadPoolExecutor

PORT = int(os.environ.get("PORT", 8099))
CHIEF = {"email": "chief@example.com", "password": "a long password"}
REQUESTS, MAX_EXTENSIONS, LONGEST_NOTE = 800, 100, "\N{NEWSPAPER}" * 1000
FOLLOWED_UP, MAX_FOLLOW_UPS, MAX_CORRECTIONS = 50, 200, 20
headers = {"content-type": "application/json"}


def call(method, path, body=None):
    has_key = path.endswith(("/follow-up", "/correct-delivery"))
    connection = http.client.HTTPConnection("127.0.0.1", PORT, timeout=60)
    connection.request(method, path, body if body is None else json.dumps(body),
                       {**headers, "idempotency-key": str(uuid.uuid4())} if has_key else headers)
    response = connection.getresponse()
    content = response.read()
    assert response.status < 300, (method, path, response.status, content[:300])
    if cookie := response.getheader("set-cookie"):
        headers["cookie"] = cookie.split(";")[0]
    return content


def check():
    call("POST", "/api/login", CHIEF)
    agency = {"name": "City Clerk", "time_zone": "America/New_York", "closes_at": "17:00",
              "days_to_answer": 5, "holidays": []}
    agency_id = json.loads(call("POST", "/api/agencies", agency))["id"]
    request = {"agency_id": agency_id, "subject": "Contracts", "method": "mail",
               "delivered_at": "2026-11-23T10:00"}

    def add_request(_):
        id = json.loads(call("POST", "/api/requests", request))["request"]["id"]
        for _ in range(MAX_EXTENSIONS):
            call("POST", f"/api/requests/{id}/extend", {"days": 1, "note": LONGEST_NOTE})
        return id

    def follow_up(id):
        for _ in range(MAX_FOLLOW_UPS):
            call("POST", f"/api/requests/{id}/follow-up", {"note": LONGEST_NOTE})

    def correct(id):
        for day in range(MAX_CORRECTIONS, 0, -1):
            call("POST", f"/api/requests/{id}/correct-delivery",
                 {"delivered_at": f"2026-11-{day:02}T10:00", "note": LONGEST_NOTE})

    with ThreadPoolExecutor(8) as pool:
        ids = list(pool.map(add_request, range(REQUESTS)))
        list(pool.map(follow_up, ids[-FOLLOWED_UP:]))
        list(pool.map(correct, ids[-FOLLOWED_UP:]))
    assert call("GET", f"/requests/{ids[-1]}").count(LONGEST_NOTE.encode()) == (
        MAX_EXTENSIONS + MAX_FOLLOW_UPS + MAX_CORRECTIONS)
    for path in ["/", "/api/requests", "/api/requests.csv"]:
        assert call("GET", path).count(b"Contracts") == len(ids)

    # A past holiday and corrected terms give every request more days.
    correction = dict(agency, holidays=["2026-11-26"], days_to_answer=20, version=1,
                      record_extensions=True, correct_pending=True)
    call("PUT", f"/api/agencies/{agency_id}", correction)
    history = json.loads(call("GET", f"/api/requests/{ids[-1]}"))["history"]
    assert [entry["event"] for entry in history] == (
        ["extended"] * MAX_EXTENSIONS + ["followed_up"] * MAX_FOLLOW_UPS
        + ["delivery_corrected"] * MAX_CORRECTIONS + ["extended_by_calendar"])
    call("POST", f"/api/requests/{ids[-1]}/answer", {"note": LONGEST_NOTE})


with tempfile.TemporaryDirectory() as folder:
    settings = dict(os.environ, PORT=str(PORT), DATA=f"{folder}/data", SMTP="log", MAIL_FROM="board@example.com",
                    CHIEF_EMAIL=CHIEF["email"], CHIEF_PASSWORD=CHIEF["password"])
    server = subprocess.Popen([os.environ["PROGRAM"]], env=settings, stdout=subprocess.PIPE,
                              stderr=open(f"{folder}/server.log", "w"))
    try:
        assert server.stdout.readline().startswith(b"ready"), open(f"{folder}/server.log").read()
        check()
    finally:
        server.kill()
        server.wait()
