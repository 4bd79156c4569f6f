#!/usr/bin/env python3
# Fills a thread with the largest posts that there are, and checks that it can still be read.
import http.client
import json
import os
import subprocess

SIGHTING = {"place": "Cue", "date": "2020-01-01", "time_of_day": "21:42:00", "city": "perth"}
LARGEST_SAVED, LARGEST_SENT = "\U0001f320" * 2000, "\x01" * 2000
ADMIN = {"ADMIN_EMAIL": "admin@example.com", "ADMIN_PASSWORD": "a-long-password"}

connection = http.client.HTTPConnection("127.0.0.1", int(os.environ["PORT"]), timeout=60)
headers = {"content-type": "application/json", "origin": os.environ["URL"].rstrip("/")}


def request(method, path, body=None, status=200):
    connection.request(method, path, body, headers)
    reply = connection.getresponse()
    content = reply.read()
    assert reply.status == status, (path, reply.status, content[:200])
    if cookies := reply.headers.get_all("set-cookie"):
        headers["cookie"] = "; ".join(cookie.split(";")[0] for cookie in cookies)
    return content


def call(name, status=200, **arguments):
    return json.loads(request("POST", f"/_calls/{name}", json.dumps(arguments).encode(), status))


def fill_and_read(text):
    near = call("threads/near", id=None, sighting=SIGHTING)
    thread = call("threads/open", sighting=SIGHTING, different_from=near)
    call("answers/saw_nothing", id=thread, shown=SIGHTING)
    for _ in range(5000):
        call("discussion/post", id=thread, text=text)
    refusal = call("discussion/post", 403, id=thread, text="One more")
    assert refusal["message"] == "This discussion is full."

    assert len(call("room/contents", id=thread)["posts"]) == 5000
    assert {it["summary"]["post_count"] for it in call("threads/list")} == {5000}
    request("GET", f"/downloads/{thread}")


settings = {**os.environ, **ADMIN, "SMTP": "log", "STET_MEMORY": "1G"}
with open("server.log", "w") as log:
    server = subprocess.Popen(os.environ["PROGRAM"], env=settings, stdout=subprocess.PIPE, stderr=log)
try:
    assert server.stdout.readline().startswith(b"ready")
    call("account/sign_in", email=ADMIN["ADMIN_EMAIL"], password=ADMIN["ADMIN_PASSWORD"])
    fill_and_read(LARGEST_SAVED)
    fill_and_read(LARGEST_SENT)
finally:
    server.terminate()
    server.wait()
