#!/usr/bin/env python3
"""Checks who gets a reminder while a real relay puts off some people's mail and refuses others', in a
relay's own words. The tests in src/mail/ have the other cases, on simulated relays."""
import email, email.policy, re, socketserver, ssl, subprocess, tempfile, threading
from board import Server, log_in

mails, refusals = [], {}  # (name, text) for each mail that's taken, and the reply for each name
text_refusals = {}  # the reply after the text of each name's mail
tried = []  # a name for each mail that's offered


class Relay(socketserver.StreamRequestHandler):
    def say(self, reply):
        self.wfile.write(reply.encode() + b"\r\n")

    def handle(self):
        self.say("220 ready")
        self.rfile.readline()
        self.say("250-hello\r\n250 STARTTLS")
        self.rfile.readline()
        self.say("220 go on")
        self.request = tls.wrap_socket(self.request, server_side=True)
        self.setup()
        for line in self.rfile:
            if line.startswith(b"RCPT"):
                name = re.search(r"<(\w+)@", line.decode())[1]
                if name == "ann" and refusals:
                    return  # A broken connection is soon tried again, and by then she has left.
                self.say(refusals.get(name, "250 ok"))
                tried.append(name)
            elif line.startswith(b"DATA"):
                self.say("354 go on")
                data = b"".join(iter(self.rfile.readline, b".\r\n"))
                if name not in text_refusals:
                    mails.append((name, email.message_from_bytes(data, policy=email.policy.default).get_content()))
                self.say(text_refusals.get(name, "250 ok"))
            else:
                self.say("221 bye" if line.startswith(b"QUIT") else "250 ok")


def all_mail():
    return "".join(text for _, text in mails)


def reminded():
    return sorted(name for name, _ in mails)


# The server only talks to a relay over TLS, so it's told to trust a certificate that's made here.
keys = tempfile.TemporaryDirectory()
subprocess.run("openssl req -x509 -newkey rsa:2048 -nodes -keyout relay.key -out relay.pem -subj /CN=relay"
               " -addext subjectAltName=IP:127.0.0.1 -addext basicConstraints=CA:FALSE".split(),
               cwd=keys.name, check=True, capture_output=True)
tls = ssl.SSLContext(ssl.PROTOCOL_TLS_SERVER)
tls.load_cert_chain(f"{keys.name}/relay.pem", f"{keys.name}/relay.key")

relay = socketserver.ThreadingTCPServer(("127.0.0.1", 0), Relay)
relay.daemon_threads = True
threading.Thread(target=relay.serve_forever, daemon=True).start()

with keys, Server(SMTP=f"127.0.0.1:{relay.server_address[1]}", SSL_CERT_FILE=f"{keys.name}/relay.pem") as server:
    chief = log_in("chief")
    for name in ["ed", "eve", "flo"]:
        server.hire(chief, name, "editor", all_mail)
    ann_path = server.hire(chief, "ann", "reporter", all_mail)
    server.hire(chief, "bob", "reporter", all_mail)
    mails.clear()
    refusals.update(chief="452 4.2.2 mailbox full", ed="550 5.1.1 no such user")

    # With one day to answer, its reminder is due at once, whatever today is.
    agency = {"name": "City Clerk", "time_zone": "UTC", "closes_at": "23:59", "days_to_answer": 1, "holidays": []}
    agency_id = chief.call("POST", "/api/agencies", agency, 201)["id"]
    request = {"agency_id": agency_id, "subject": "Contracts", "method": "fax"}
    log_in("ann").call("POST", "/api/requests", request, 201)
    chief.call("PUT", ann_path, {"role": "reporter", "has_access": False})
    server.until(lambda: reminded() == ["eve", "flo"])

    # The chief's next try is minutes away.
    server.until(lambda: "will be retried: the mail was deferred" in server.log())
    assert reminded() == ["eve", "flo"]

    mails.clear()
    refusals.update(bob="552 5.2.2 mailbox full", chief="550 5.1.1 no such user")
    log_in("bob").call("POST", "/api/requests", request, 201)
    server.until(lambda: reminded() == ["eve", "flo"])
    assert all("bob@example.com entered the request, and their mail was refused" in text for _, text in mails)

    mails.clear()
    tried.clear()
    refusals.update(dict.fromkeys(["bob", "chief", "ed", "eve", "flo"], "550 relay not permitted"))
    log_in("bob").call("POST", "/api/requests", request, 201)
    server.until(lambda: tried.count("flo") >= 2)
    del refusals["bob"]
    server.until(lambda: reminded() == ["bob"])

    mails.clear()
    refusals.clear()
    refusals.update(chief="550 5.4.1 Recipient address rejected")
    text_refusals.update(bob="552 5.2.2 mailbox full")
    log_in("bob").call("POST", "/api/requests", request, 201)
    server.until(lambda: reminded() == ["ed", "eve", "flo"])
