#!/usr/bin/env python3
"""Checks who gets a reminder while a real relay puts off some people's mail and refuses others', in a
relay's own words. src/refused_mail.tests and src/relay_answers.tests have the other cases, on simulated
relays."""
import email, email.policy, json, os, re, socketserver, ssl, subprocess, threading, time, urllib.request

PASSWORD = "a long password"
browser = urllib.request.build_opener(urllib.request.ProxyHandler({}))
mails, refusals = [], {}  # (name, text) for each mail that's taken, and the reply for each name
text_refusals = {}  # the reply after the text of each name's mail
tried = []  # a name for each mail that's offered


class Relay(socketserver.StreamRequestHandler):
    def say(self, reply):
        self.wfile.write(reply.encode() + b"\r\n")

    def handle(self):
        self.say("220 ready")
        self.rfile.readline()
        self.say("250-hello\r\n250 STARTTLS")
        self.rfile.readline()
        self.say("220 go on")
        self.request = tls.wrap_socket(self.request, server_side=True)
        self.setup()
        for line in self.rfile:
            if line.startswith(b"RCPT"):
                name = re.search(r"<(\w+)@", line.decode())[1]
                if name == "ann" and refusals:
                    return  # A broken connection is soon tried again, and by then she has left.
                self.say(refusals.get(name, "250 ok"))
                tried.append(name)
            elif line.startswith(b"DATA"):
                self.say("354 go on")
                data = b"".join(iter(self.rfile.readline, b".\r\n"))
                if name not in text_refusals:
                    mails.append((name, email.message_from_bytes(data, policy=email.policy.default).get_content()))
                self.say(text_refusals.get(name, "250 ok"))
            else:
                self.say("221 bye" if line.startswith(b"QUIT") else "250 ok")


def call(method, path, body, cookie=""):
    headers = {"content-type": "application/json", "cookie": cookie}
    request = urllib.request.Request(os.environ["URL"] + path, json.dumps(body).encode(), headers, method=method)
    return browser.open(request, timeout=60)


def log_in(name):
    response = call("POST", "/api/login", {"email": f"{name}@example.com", "password": PASSWORD})
    return response.getheader("set-cookie").split(";")[0]


def until(is_true):
    give_up_at = time.monotonic() + 90
    while not is_true():
        assert time.monotonic() < give_up_at, (mails, open("relay_server.log").read())
        time.sleep(0.05)


def hire(name, role):
    person = json.load(call("POST", "/api/people", {"email": f"{name}@example.com", "role": role}, chief))
    until(lambda: mails)
    call("POST", "/api/password", {"code": mails.pop()[1].split("#")[1].strip(), "password": PASSWORD})
    return person["id"]


def reminded():
    return sorted(name for name, _ in mails)


# The server only talks to a relay over TLS, so it's told to trust a certificate that's made here.
subprocess.run("openssl req -x509 -newkey rsa:2048 -nodes -keyout relay.key -out relay.pem -subj /CN=relay"
               " -addext subjectAltName=IP:127.0.0.1 -addext basicConstraints=CA:FALSE".split(),
               check=True, capture_output=True)
tls = ssl.SSLContext(ssl.PROTOCOL_TLS_SERVER)
tls.load_cert_chain("relay.pem", "relay.key")

relay = socketserver.ThreadingTCPServer(("127.0.0.1", 0), Relay)
relay.daemon_threads = True
threading.Thread(target=relay.serve_forever, daemon=True).start()
settings = dict(os.environ, DATA="relay_data", SMTP=f"127.0.0.1:{relay.server_address[1]}",
                SSL_CERT_FILE=os.path.abspath("relay.pem"), MAIL_FROM="board@example.com",
                CHIEF_EMAIL="chief@example.com", CHIEF_PASSWORD=PASSWORD)
server = subprocess.Popen([os.environ["PROGRAM"]], env=settings, stdout=subprocess.PIPE,
                          stderr=open("relay_server.log", "w"))
try:
    assert server.stdout.readline().startswith(b"ready"), open("relay_server.log").read()
    chief = log_in("chief")
    for name in ["ed", "eve", "flo"]:
        hire(name, "editor")
    ann_id, _ = hire("ann", "reporter"), hire("bob", "reporter")
    refusals.update(chief="452 4.2.2 mailbox full", ed="550 5.1.1 no such user")

    # With one day to answer, its reminder is due at once, whatever today is.
    agency = {"name": "City Clerk", "time_zone": "UTC", "closes_at": "23:59", "days_to_answer": 1, "holidays": []}
    agency_id = json.load(call("POST", "/api/agencies", agency, chief))["id"]
    request = {"agency_id": agency_id, "subject": "Contracts", "method": "fax"}
    call("POST", "/api/requests", request, log_in("ann"))
    call("PUT", f"/api/people/{ann_id}", {"role": "reporter", "has_access": False}, chief)
    until(lambda: reminded() == ["eve", "flo"])

    # The chief's next try is minutes away.
    until(lambda: "will be retried: the mail was deferred" in open("relay_server.log").read())
    assert reminded() == ["eve", "flo"]

    mails.clear()
    refusals.update(bob="552 5.2.2 mailbox full", chief="550 5.1.1 no such user")
    call("POST", "/api/requests", request, log_in("bob"))
    until(lambda: reminded() == ["eve", "flo"])
    assert all("bob@example.com entered the request, and their mail was refused" in text for _, text in mails)

    mails.clear()
    tried.clear()
    refusals.update(dict.fromkeys(["bob", "chief", "ed", "eve", "flo"], "550 relay not permitted"))
    call("POST", "/api/requests", request, log_in("bob"))
    until(lambda: tried.count("flo") >= 2)
    del refusals["bob"]
    until(lambda: reminded() == ["bob"])

    mails.clear()
    refusals.clear()
    refusals.update(chief="550 5.4.1 Recipient address rejected")
    text_refusals.update(bob="552 5.2.2 mailbox full")
    call("POST", "/api/requests", request, log_in("bob"))
    until(lambda: reminded() == ["ed", "eve", "flo"])
finally:
    server.kill()
