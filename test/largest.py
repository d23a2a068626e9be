#!/usr/bin/env python3
"""Fills the built server to its limits, and checks that every route still answers and that the data
outlasts a kill. The tests in src/ cover behavior. slow/overdue_board.sh adds one more case."""
import csv, datetime, http.client, io, json, os, subprocess, sys, time
from concurrent.futures import ThreadPoolExecutor

PORT = int(os.environ["PORT"])
CHIEF = {"email": "chief@example.com", "password": "a long password"}
MAX_PENDING, MAX_AGENCIES = 10_000, 5_000
headers = {"content-type": "application/json"}


def start():
    settings = dict(os.environ, SMTP="log", MAIL_FROM="board@example.com",
                    CHIEF_EMAIL=CHIEF["email"], CHIEF_PASSWORD=CHIEF["password"])
    server = subprocess.Popen([os.environ["PROGRAM"]], env=settings, stdout=subprocess.PIPE,
                              stderr=open("server.log", "a"))
    assert server.stdout.readline().startswith(b"ready"), open("server.log").read()
    return server


def send(method, path, body=None):
    connection = http.client.HTTPConnection("127.0.0.1", PORT, timeout=60)
    connection.request(method, path, body if body is None else json.dumps(body), headers)
    return connection.getresponse()


def call(method, path, body=None, status=200):
    response = send(method, path, body)
    text = response.read().decode("utf-8-sig")
    assert response.status == status, (method, path, response.status, text[:300])
    return text


def timed(method, path, body=None, status=200):
    began = time.monotonic()
    text = call(method, path, body, status)
    print(f"{method} {path[:20]}: {time.monotonic() - began:.2f} s, {len(text):,} characters")
    return text


def read_event(stream):
    while (line := stream.readline()) != b"event: changed\n":
        assert line, "the stream ended"


def check_overdue_board():
    """The largest board: every request is decades overdue, and has a promise."""
    def replace_request(id):
        call("POST", f"/api/requests/{id}/withdraw", {})
        late = call("POST", "/api/requests", dict(request, delivered_at="1971-01-04T10:00"), 201)
        call("POST", f"/api/requests/{json.loads(late)['request']['id']}/follow-up",
             {"promised_on": str(today + datetime.timedelta(days=300)), "note": "x" * 1000})

    with ThreadPoolExecutor(16) as pool:
        list(pool.map(replace_request, ids))
    timed("PUT", f"/api/agencies/{agency_id}", dict(agency, holidays=holidays[:500], version=3))
    for query in ["", "?mine=true"]:
        board = timed("GET", "/" + query)
        assert board.count("Promised by") == MAX_PENDING and "Waiting (10,000)" in board
        assert timed("GET", "/api/requests" + query).count('"promised_on"') == MAX_PENDING
    assert all(all(row[-3:]) for row in csv.reader(io.StringIO(timed("GET", "/api/requests.csv"))))


server = start()
try:
    headers["cookie"] = send("POST", "/api/login", CHIEF).getheader("set-cookie").split(";")[0]

    # The slowest countdown: the most days to count, among the most holidays.
    today = datetime.date.today()
    holidays = [str(today + datetime.timedelta(days=3 * i - 1500)) for i in range(1000)]
    agency = {"name": "n" * 200, "time_zone": "America/New_York", "closes_at": "17:00",
              "days_to_answer": 1000, "holidays": holidays}
    agency_id = json.loads(call("POST", "/api/agencies", agency, 201))["id"]
    request = {"agency_id": agency_id, "subject": "s" * 500, "method": "mail",
               "delivered_at": f"{today - datetime.timedelta(days=60)}T18:00"}

    def add_request(_):
        id = json.loads(call("POST", "/api/requests", request, 201))["request"]["id"]
        for days in (1000, 500):
            call("POST", f"/api/requests/{id}/extend", {"days": days, "note": "x" * 1000})
        return id

    def add_agency(i):
        call("POST", "/api/agencies", dict(agency, name=f"{i:0200}"), 201)

    with ThreadPoolExecutor(16) as pool:
        ids = list(pool.map(add_request, range(MAX_PENDING)))
        list(pool.map(add_agency, range(MAX_AGENCIES - 1)))
    assert "withdraw one, and try again." in call("POST", "/api/requests", request, 409)
    assert "edit it instead." in call("POST", "/api/agencies", dict(agency, name="One too many"), 409)

    stream = send("GET", "/api/changes")
    read_event(stream)

    # A week of holidays in the past gives every request more days.
    holidays[:7] = [str(today - datetime.timedelta(days=10 + i)) for i in range(7)]
    timed("PUT", f"/api/agencies/{agency_id}", dict(agency, version=1, record_extensions=True))
    read_event(stream)

    # Every request has its terms corrected, which takes a few days away.
    timed("PUT", f"/api/agencies/{agency_id}",
          dict(agency, closes_at="19:00", days_to_answer=998, version=2, correct_pending=True))
    read_event(stream)
    stream.close()

    server.kill()
    server.wait()
    server = start()
    history = json.loads(timed("GET", f"/api/requests/{ids[-1]}"))["history"]
    assert [entry["event"] for entry in history] == ["extended", "extended", "extended_by_calendar", "deadline_moved"]
    assert len(json.loads(timed("GET", "/api/requests"))["requests"]) == MAX_PENDING
    assert len(json.loads(timed("GET", "/api/agencies"))["agencies"]) == MAX_AGENCIES
    assert len(list(csv.reader(io.StringIO(timed("GET", "/api/requests.csv"))))) == 1 + MAX_PENDING
    assert timed("GET", "/").count("working days left") == MAX_PENDING
    for path in ["/agencies", f"/agencies/{agency_id}", f"/requests/{ids[0]}", "/people"]:
        timed("GET", path)

    # The most corrections, the last of which goes back as far as a delivery can. In New York that's
    # 19:00 on the day before, which is just in time.
    correct = f"/api/requests/{ids[0]}/correct-delivery"
    for year in range(2020, 2001, -1):
        call("POST", correct, {"delivered_at": f"{year}-01-05T10:00", "note": "x" * 1000})
    earliest = {"delivered_at": "1970-01-01T00:00Z"}
    assert json.loads(timed("POST", correct, earliest))["request"]["received_on"] == "1969-12-31"
    assert "too_many_corrections" in call("POST", correct, earliest, 409)

    if "--overdue" in sys.argv:
        check_overdue_board()

    server.terminate()
    assert server.wait(30) == 0
finally:
    server.kill()
