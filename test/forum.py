# What the scripts share: the built server, and a client for it. With no #! line, this isn't run.
import contextlib
import http.client
import json
import os
import re
import subprocess
import time

URL = os.environ["URL"].rstrip("/")
PASSWORD = "a-long-password"
SIGHTING = {"place": "the Wheatbelt", "date": "2020-02-28", "time_of_day": "21:42:00", "city": "perth"}


def wait_for(find):
    deadline = time.monotonic() + 60
    while not (found := find()):
        assert time.monotonic() < deadline, "it never came"
        time.sleep(0.05)
    return found


class Member:
    def __init__(self):
        self.connection = http.client.HTTPConnection("127.0.0.1", int(os.environ["PORT"]), timeout=60)
        self.cookies = {}

    def request(self, method, path, body=None, status=200):
        cookie = "; ".join(f"{name}={value}" for name, value in self.cookies.items())
        headers = {"content-type": "application/json", "origin": URL, "cookie": cookie}
        self.connection.request(method, path, body, headers)
        reply = self.connection.getresponse()
        content = reply.read()
        assert reply.status == status, (path, reply.status, content[:200])
        self.cookies.update(it.split(";")[0].split("=", 1) for it in reply.headers.get_all("set-cookie", []))
        return content

    def send(self, export, status=200, **arguments):
        return json.loads(self.request("POST", f"/_calls/{export}", json.dumps(arguments).encode(), status))


@contextlib.contextmanager
def server(**settings):
    """Runs the server, which prints its mail in server.log, and gives its admin, signed in."""
    email = "kim@example.com"
    settings = {**os.environ, "ADMIN_EMAIL": email, "ADMIN_PASSWORD": PASSWORD, "SMTP": "log", **settings}
    with open("server.log", "w") as log:
        process = subprocess.Popen(os.environ["PROGRAM"], env=settings, stdout=subprocess.PIPE, stderr=log)
    try:
        assert process.stdout.readline().startswith(b"ready")
        admin = Member()
        admin.send("account/sign_in", email=email, password=PASSWORD)
        yield admin
    finally:
        process.terminate()
        process.wait()


def kims_thread(kim):
    """Opens a thread, in which its coordinator saw nothing, and returns its id."""
    near = kim.send("threads/near", id=None, sighting=SIGHTING)
    thread = kim.send("threads/open", sighting=SIGHTING, different_from=near)
    kim.send("answers/saw_nothing", id=thread, shown=SIGHTING)
    return thread


def witness(name, thread, details, had_heard="no"):
    """Has someone join, and send a first account with these ticks."""
    member = Member()
    joining = {"name": name, "email": f"{name.lower()}@example.com", "password": PASSWORD}
    with open("server.log") as log:
        log.read()
        member.send("account/join", code=None, **joining)
        code = wait_for(lambda: re.search(r"mail: +(\w{4}-\w{4}-\w{4})", log.read()))[1]
    member.send("account/join", code=code, **joining)
    account = {"place": "York", "story": "A light.", "details": details, "had_heard": had_heard}
    member.send("answers/send_account", id=thread, shown=SIGHTING, account=account)
    return member
