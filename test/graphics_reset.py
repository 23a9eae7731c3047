#!/usr/bin/env python3
"""Restarts Chromium's GPU process under the built page, and fails unless the picture comes back.

A page test can't take a 2D canvas's graphics away, so this drives the browser through DevTools.
"""
import functools
import http.server
import json
import os
import shutil
import subprocess
import sys
import tempfile
import threading
import time
from pathlib import Path

# These put the canvases on a GPU that's drawn in software, and keep them there however often it dies.
FLAGS = [
    "--headless", "--remote-debugging-pipe", "--window-size=1280,900", "--enable-gpu",
    "--enable-gpu-rasterization", "--ignore-gpu-blocklist", "--use-angle=swiftshader",
    "--enable-unsafe-swiftshader", "--disable-gpu-process-crash-limit",
] + (["--no-sandbox"] if os.geteuid() == 0 else [])

CANVAS = "document.querySelector('canvas[role=img]')"


def skip(reason):
    Path(os.environ["SKIP_FILE"]).write_text(reason)
    sys.exit(0)


def becomes_true(condition, seconds=30):
    deadline = time.monotonic() + seconds
    while not condition():
        if time.monotonic() > deadline:
            return False
        time.sleep(0.2)
    return True


class Tab:
    def __init__(self, browser, address):
        self.browser, self.unread, self.calls, self.session = browser, b"", 0, {}
        target = self.call("Target.createTarget", url=address)["targetId"]
        self.session = self.call("Target.attachToTarget", targetId=target, flatten=True)
        assert becomes_true(lambda: self.run(f"!!{CANVAS}")), "the page didn't open"
        self.run("restored = 0; addEventListener('contextrestored', () => restored++, true)")

    def call(self, method, **params):
        self.calls += 1
        session = {} if method.startswith("Browser.") else self.session
        request = {"id": self.calls, "method": method, "params": params, **session}
        self.browser.stdin.write(json.dumps(request).encode() + b"\0")
        while True:
            while b"\0" not in self.unread:
                more = self.browser.stdout.read(1 << 20)
                assert more, "the browser has gone"
                self.unread += more
            text, self.unread = self.unread.split(b"\0", 1)
            reply = json.loads(text)
            if reply.get("id") == self.calls:
                assert "error" not in reply, reply
                return reply["result"]

    def run(self, script):
        reply = self.call("Runtime.evaluate", expression=script, returnByValue=True, awaitPromise=True)
        assert "exceptionDetails" not in reply, reply
        return reply["result"].get("value")

    def let_draw(self):
        self.run("new Promise(done => requestAnimationFrame(() => requestAnimationFrame(done)))")

    def click(self, label):
        self.run(f"""[...document.querySelectorAll('button')]
            .find(it => (it.ariaLabel ?? it.textContent.trim()) == {json.dumps(label)}).click()""")
        self.let_draw()

    def drag(self, start, end):
        """The places are in the canyon's centimeters."""
        box = self.run(f"{CANVAS}.getBoundingClientRect().toJSON()")
        scale = box["width"] / 2400
        for kind, (x, y) in [("mousePressed", start), ("mouseMoved", end), ("mouseReleased", end)]:
            self.call("Input.dispatchMouseEvent", type=kind, button="left", clickCount=1,
                      x=box["left"] + x * scale, y=box["bottom"] - y * scale)
        self.let_draw()

    def picture(self):
        """Every pixel of every canvas."""
        return self.run("[...document.querySelectorAll('canvas')].map(it => it.toDataURL())")

    def reset_graphics(self):
        self.run("restored = 0")
        self.call("Browser.crashGpuProcess")
        if not becomes_true(lambda: self.run("restored == document.querySelectorAll('canvas').length")):
            skip("this browser doesn't lose and restore its canvases when its GPU process restarts")

    def expect_picture(self, expected, when):
        assert becomes_true(lambda: self.picture() == expected, 10), f"the picture is wrong {when}"

    def expect_back_after_reset(self, when):
        before = self.picture()
        self.reset_graphics()
        self.expect_picture(before, when)


def play(tab):
    tab.click("The Needle")
    needle = tab.picture()
    tab.click("First Crossing")
    tab.click("Show me a rig that works")
    tab.expect_back_after_reset("while building")
    tab.drag((1000, 500), (990, 500))
    beds = tab.run(f"{CANVAS}.ariaLabel")
    assert beds == "The canyon. A is 570 cm across and 580 cm up. B is 990 cm across and 500 cm up.", beds

    tab.click("Skip to the end")
    tab.expect_back_after_reset("at the end of a replay")

    # All that's painted later has to be as it would have been, too.
    ending = tab.picture()
    tab.click("Play")
    tab.reset_graphics()
    tab.click("Skip to the end")
    tab.expect_picture(ending, "after a reset in the middle of a replay")
    tab.click("The Needle")
    tab.expect_picture(needle, "in another canyon")

    tab.click("Make a canyon")
    tab.click("Edit the canyon")
    tab.expect_back_after_reset("while editing")


class QuietHandler(http.server.SimpleHTTPRequestHandler):
    def log_message(self, *_):
        pass


def main():
    names = [os.environ.get("CHROME_PATH"), os.environ.get("CHROME"), "chromium", "google-chrome"]
    chromium = next((name for name in names if name and shutil.which(name)), None)
    if chromium is None:
        skip("there's no Chromium")

    handler = functools.partial(QuietHandler, directory=os.environ["SITE"])
    server = http.server.ThreadingHTTPServer(("127.0.0.1", 0), handler)
    threading.Thread(target=server.serve_forever, daemon=True).start()
    with tempfile.TemporaryDirectory(ignore_cleanup_errors=True) as profile:
        # DevTools reads from descriptor 3, and writes to 4.
        command = ["sh", "-c", 'exec "$@" 3<&0 4>&1 >/dev/null 2>&1', "sh", chromium]
        browser = subprocess.Popen(command + FLAGS + [f"--user-data-dir={profile}"],
                                   stdin=subprocess.PIPE, stdout=subprocess.PIPE, bufsize=0)
        try:
            play(Tab(browser, f"http://127.0.0.1:{server.server_port}/"))
        finally:
            browser.terminate()
            browser.wait()


main()
