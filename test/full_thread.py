#!/usr/bin/env python3
# Fills a thread with the largest posts that there are, and checks that it can still be read.
from forum import kims_thread, server

LARGEST_SAVED, LARGEST_SENT = "\U0001f320" * 2000, "\x01" * 2000


def fill_and_read(kim, text):
    thread = kims_thread(kim)
    for _ in range(5000):
        kim.send("discussion/post", id=thread, text=text)
    refusal = kim.send("discussion/post", 403, id=thread, text="One more")
    assert refusal["message"] == "This discussion is full."

    assert len(kim.send("room/contents", id=thread)["posts"]) == 5000
    assert {it["summary"]["post_count"] for it in kim.send("threads/list")} == {5000}
    kim.request("GET", f"/downloads/{thread}")


with server(STET_MEMORY="1G") as kim:
    fill_and_read(kim, LARGEST_SAVED)
    fill_and_read(kim, LARGEST_SENT)
