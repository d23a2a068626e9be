#!/usr/bin/env python3
"""Checks that an editor can be shut out or demoted however many invitations they've sent. The gate
tries a few batches' worth. More than one change could ever end take some minutes:

    stet build && PROGRAM=tmp/main INVITATIONS=300000 test/many_invitations.py"""
import http.client, json, os, re, subprocess, tempfile, time
from concurrent.futures import ThreadPoolExecutor

PORT, INVITATIONS = int(os.environ.get("PORT", 8099)), int(os.environ.get("INVITATIONS", 3_500))
PASSWORD = "a long password"
NO_ACCESS, DEMOTED = {"role": "editor", "has_access": False}, {"role": "reporter", "has_access": True}


def call(cookie, method, path, body, status):
    connection = http.client.HTTPConnection("127.0.0.1", PORT, timeout=60)
    connection.request(method, path, json.dumps(body), {"content-type": "application/json", "cookie": cookie})
    response = connection.getresponse()
    content = response.read()
    assert response.status == status, (method, path, response.status, content[:300])
    return response.getheader("set-cookie", "").split(";")[0] or json.loads(content or "null")


def log_in(name):
    return call("", "POST", "/api/login", {"email": f"{name}@example.com", "password": PASSWORD}, 204)


def invite(cookie, name, status=201):
    return call(cookie, "POST", "/api/people", {"email": f"{name}@example.com", "role": "editor"}, status)


def hire(chief, name, log):
    id = invite(chief, name)["id"]
    for _ in range(600):
        if link := re.search(r"/password#([\w.~-]+)[^\w.~-]", log.read()):
            break
        time.sleep(0.1)
    call("", "POST", "/api/password", {"code": link[1], "password": PASSWORD}, 204)
    return f"/api/people/{id}", log_in(name)


def check(log, loss, status_afterward):
    chief = log_in("chief")
    (eve_path, eve), (_, ed) = hire(chief, "eve", log), hire(chief, "ed", log)
    with ThreadPoolExecutor(16) as pool:
        list(pool.map(lambda i: invite(eve, f"x{i}"), range(INVITATIONS)))

        # Someone who has access can be invited again, and someone who is shut out can't.
        sample = [f"x{i}" for i in range(0, INVITATIONS, INVITATIONS // 3_500)]
        call(ed, "PUT", eve_path, loss, 403)
        call(chief, "PUT", eve_path, dict(loss, was_role="reporter"), 409)
        list(pool.map(lambda name: invite(chief, name), sample))
        call(chief, "PUT", eve_path, loss, 200)
        list(pool.map(lambda name: invite(chief, name, 409), sample))
    invite(eve, "y", status_afterward)


for loss, status_afterward in [(NO_ACCESS, 401), (DEMOTED, 403)]:
    with tempfile.TemporaryDirectory() as folder:
        settings = dict(os.environ, PORT=str(PORT), DATA=f"{folder}/data", SMTP="log", MAIL_FROM="board@example.com",
                        CHIEF_EMAIL="chief@example.com", CHIEF_PASSWORD=PASSWORD)
        server = subprocess.Popen([os.environ["PROGRAM"]], env=settings, stdout=subprocess.PIPE,
                                  stderr=open(f"{folder}/server.log", "w"))
        try:
            assert server.stdout.readline().startswith(b"ready"), open(f"{folder}/server.log").read()
            check(open(f"{folder}/server.log"), loss, status_afterward)
        finally:
            server.kill()
            server.wait()
