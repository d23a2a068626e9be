"""Starts the built server, calls it and signs in, for the scripts here and in slow/.

`stet test --scripts` runs those in test/. To run any of them by hand:

    stet build && PROGRAM=tmp/main test/largest.py"""
import http.client, json, os, re, shutil, subprocess, tempfile, time

PORT = int(os.environ.get("PORT", 8099))
PASSWORD = "a long password"  # It's everyone's.


def address_of(name):
    return f"{name}@example.com"


class Client:
    """Calls the server as the person who has this cookie, or else as a stranger."""

    def __init__(self, cookie=""):
        self.cookie = cookie

    def send(self, method, path, body=None, status=200, headers={}):
        """Checks the response's status, and returns it unread."""
        connection = http.client.HTTPConnection("127.0.0.1", PORT, timeout=60)
        connection.request(method, path, None if body is None else json.dumps(body),
                           {"content-type": "application/json", "cookie": self.cookie, **headers})
        response = connection.getresponse()
        assert response.status == status, (method, path, response.status, response.read()[:300])
        return response

    def text(self, *args, **options):
        return self.send(*args, **options).read().decode("utf-8-sig")

    def call(self, *args, **options):
        return json.loads(self.text(*args, **options) or "null")

    def invite(self, name, role, status=201):
        return self.call("POST", "/api/people", {"email": address_of(name), "role": role}, status)


def log_in(name):
    response = Client().send("POST", "/api/login", {"email": address_of(name), "password": PASSWORD}, 204)
    return Client(response.getheader("set-cookie").split(";")[0])


class Server:
    """Runs the server for the length of a `with` block, in a temporary folder. Its data starts as a copy
    of `saved_data`, or empty. Its mail goes to its log, unless the settings name a relay."""

    def __init__(self, saved_data=None, **settings):
        self.folder = tempfile.TemporaryDirectory()
        data, self.log_path = f"{self.folder.name}/data", f"{self.folder.name}/server.log"
        if saved_data:
            shutil.copytree(saved_data, data)
        self.settings = {**os.environ, "PORT": str(PORT), "DATA": data, "SMTP": "log", "MAIL_FROM": address_of("board"),
                         "CHIEF_EMAIL": address_of("chief"), "CHIEF_PASSWORD": PASSWORD, **settings}

    def __enter__(self):
        self.start()
        return self

    def __exit__(self, *_):
        self.kill()
        self.folder.cleanup()

    def start(self):
        with open(self.log_path, "a") as log:
            self.process = subprocess.Popen([os.environ["PROGRAM"]], env=self.settings,
                                            stdout=subprocess.PIPE, stderr=log)
        if not self.process.stdout.readline().startswith(b"ready"):
            self.kill()
            raise AssertionError(self.log())

    def kill(self):
        self.process.kill()
        self.process.wait()

    def shut_down(self):
        self.process.terminate()
        assert self.process.wait(30) == 0

    def log(self):
        with open(self.log_path) as log:
            return log.read()

    def until(self, check):
        """Waits for `check` to return something true, and returns that."""
        give_up_at = time.monotonic() + 90
        while not (found := check()):
            assert time.monotonic() < give_up_at, self.log()
            time.sleep(0.05)
        return found

    def hire(self, editor, name, role, read_mail=None):
        """Invites someone, who chooses a password. Returns their path in the API. `read_mail` returns all
        the mail so far as one text, and is needed if that doesn't go to the log."""
        read_mail = read_mail or self.log
        already_read = len(read_mail())
        person = editor.invite(name, role)
        link = self.until(lambda: re.search(r"/password#([\w.~-]+)[^\w.~-]", read_mail()[already_read:]))
        Client().call("POST", "/api/password", {"code": link[1], "password": PASSWORD}, 204)
        return f"/api/people/{person['id']}"
