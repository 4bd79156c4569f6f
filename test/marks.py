#!/usr/bin/env python3
# Checks in Chromium that every mark and bar shows its kind without colour, on paper and in high
# contrast. A scene can't turn backgrounds off, force colours or read the page's pixels.
import contextlib
import json
import os
import shutil
import subprocess

from forum import URL, kims_thread, server, wait_for, witness

EVERY_DETAIL = """white green blue orange fragments flash sparks trail
  boom rumble hiss whoosh shadows shaking smell animals"""
PAPER_WIDTH = 720  # A4, inside its margins


class Browser:
    """One tab, driven by the DevTools protocol over a pipe."""

    def __init__(self, program):
        flags = "--headless --no-sandbox --hide-scrollbars --remote-debugging-pipe --user-data-dir=profile"
        self.process = subprocess.Popen(
            ["sh", "-c", f'exec "$0" {flags} 3<&0 4>&1 >chromium.log 2>&1', program],
            stdin=subprocess.PIPE,
            stdout=subprocess.PIPE,
        )
        self.unread, self.count, self.session = b"", 0, {}
        tab = self.ask("Target.createTarget", url="about:blank")
        self.session = self.ask("Target.attachToTarget", flatten=True, **tab)

    def ask(self, method, **params):
        self.count += 1
        request = {"id": self.count, "method": method, "params": params, **self.session}
        self.process.stdin.write(json.dumps(request).encode() + b"\0")
        self.process.stdin.flush()
        while True:
            while b"\0" not in self.unread:
                received = self.process.stdout.read1()
                assert received, "Chromium has ended"
                self.unread += received
            message, self.unread = self.unread.split(b"\0", 1)
            reply = json.loads(message)
            if reply.get("id") == self.count:
                assert "error" not in reply, (method, reply)
                return reply["result"]

    def evaluate(self, script):
        reply = self.ask("Runtime.evaluate", expression=script, returnByValue=True, awaitPromise=True)
        assert "exceptionDetails" not in reply, reply
        return reply["result"].get("value")

    def sign_in_as(self, member):
        for name, value in member.cookies.items():
            self.ask("Network.setCookie", name=name, value=value, url=URL, secure=name.startswith("__"))

    def visit(self, path, selector):
        self.ask("Page.navigate", url=URL + path)
        match = f"document.querySelector('{selector}')"
        is_shown = f"{match}?.checkVisibility({{opacityProperty: true, visibilityProperty: true}})"
        has_come = f"location.href.endsWith('{path}') && document.readyState == 'complete'"
        wait_for(lambda: self.evaluate(f"{has_come} && {is_shown}"))

    def close(self):
        self.process.terminate()
        self.process.wait()


# As Chromium prints by default, with "Background graphics" off.
DROP_BACKGROUNDS = """
  for (const it of document.querySelectorAll("body *")) {
    if (getComputedStyle(it).printColorAdjust != "exact") it.style.background = "none";
  }"""

BOXES = """[...document.querySelectorAll(%r)].map(it => it.getBoundingClientRect())
  .filter(it => it.width > 0).map(({x, y, width, height}) => ({x, y, width, height}))"""

# Whether each pixel of a picture is light, row by row.
LIGHT_PIXELS = """(async () => {
  const picture = await createImageBitmap(new Blob([Uint8Array.from(atob(%r), c => c.charCodeAt(0))]));
  const canvas = new OffscreenCanvas(picture.width, picture.height).getContext("2d");
  canvas.drawImage(picture, 0, 0);
  const row = y => canvas.getImageData(0, y, picture.width, 1).data.filter((_, i) => i %% 4 == 1);
  return Array.from({length: picture.height}, (_, y) => [...row(y)].map(green => green > 160));
})()"""


def show(browser, medium, path, selector):
    """`medium` is "paper", or "light" or "dark" for a theme of forced colours."""
    forced = {"forced-colors": "active", "prefers-color-scheme": medium}
    features = [] if medium == "paper" else [{"name": name, "value": it} for name, it in forced.items()]
    browser.ask("Emulation.setEmulatedMedia", media="print" if medium == "paper" else "", features=features)
    browser.visit(path, selector)
    if medium == "paper":
        browser.evaluate(DROP_BACKGROUNDS)


def looks(browser, medium, selector):
    """How each match looks in black and white, in a square at its middle that leaves out its edges."""
    found = []
    for box in browser.evaluate(BOXES % selector):
        side = max(min(box["width"], box["height"]) - 4, 1)
        x, y = box["x"] + (box["width"] - side) / 2, box["y"] + (box["height"] - side) / 2
        clip = {"x": round(x), "y": round(y), "width": round(side), "height": round(side), "scale": 1}
        pixels = browser.evaluate(LIGHT_PIXELS % browser.ask("Page.captureScreenshot", clip=clip)["data"])
        ink = [[is_light == (medium == "dark") for is_light in row] for row in pixels]
        if not any(map(any, ink)):
            found.append("blank")
        elif all(map(all, ink)):
            found.append("solid")
        else:
            found.append("stripes" if all(map(any, ink)) else "dots")
    return found


def check_marks(browser, medium, thread):
    show(browser, medium, f"/meteors/{thread}?tab=grid", "tbody .key")
    independent, heard, later = key = looks(browser, medium, ".row > span > .key")
    assert "blank" not in key and len(set(key)) == 3, (medium, key)
    marks = looks(browser, medium, "tbody .key")
    assert marks == [independent, independent, heard, later], (medium, marks)

    show(browser, medium, f"/meteors/{thread}/details/green", ".report")
    bars = looks(browser, medium, ".report")
    assert bars == key, (medium, bars)
    return key


def check_every_key(browser, medium, thread, key):
    """Wherever a kind is drawn, at whatever size, it has the look that it has in that key."""
    kinds = [".key.independent", ".key.heard", ".key.later"]
    for path in ["?tab=findings", "?tab=grid", "/details/green"]:
        show(browser, medium, f"/meteors/{thread}{path}", ".key")
        for selector, look in zip(kinds, key):
            found = looks(browser, medium, selector)
            assert set(found) == {look}, (medium, path, selector, found)
        others = looks(browser, medium, ".key.post, figcaption .key.reading")
        assert "blank" not in others, (medium, path, others)


def check_every_column_is_printed(browser, thread):
    witness("W" * 50, thread, EVERY_DETAIL.split())
    show(browser, "paper", f"/meteors/{thread}?tab=grid", "tbody .key")
    marks = browser.evaluate(BOXES % "tbody tr:last-child .key")
    assert len(marks) == 16 and all(it["x"] + it["width"] <= PAPER_WIDTH for it in marks), marks


def check(browser, kim):
    thread = kims_thread(kim)
    witness("Ann", thread, ["green", "boom"])
    witness("Bo", thread, ["green"], had_heard="yes")
    witness("Cy", thread, []).send("answers/add_later", id=thread, detail="green", note="")

    browser.sign_in_as(kim)
    window = {"width": PAPER_WIDTH, "height": 2000, "deviceScaleFactor": 3, "mobile": False}
    browser.ask("Emulation.setDeviceMetricsOverride", **window)
    for medium in ["paper", "light", "dark"]:
        check_every_key(browser, medium, thread, check_marks(browser, medium, thread))
    check_every_column_is_printed(browser, thread)


def main():
    names = [os.environ.get("CHROME_PATH", "chromium"), "chromium-browser", "google-chrome"]
    program = next(filter(shutil.which, names), None)
    if program is None:
        with open(os.environ["SKIP_FILE"], "w") as reason:
            reason.write("Chromium isn't installed.")
        return

    # This runs beside play.sh, which fails if its own Chromium is slow to exit, so it gives way.
    os.nice(19)
    with server() as kim, contextlib.closing(Browser(program)) as browser:
        check(browser, kim)


if __name__ == "__main__":
    main()
