#!/usr/bin/env python3
"""Exposes a sheet again and again in one window, while another has paper in the developer.

A page test's windows take turns, so they never really save at the same moment. This drives two
windows of one Chromium in real time, and takes about eight minutes. Run it from the project's top.
"""
import functools
import http.server
import json
import os
import subprocess
import tempfile
import threading
import time

ROUNDS, EXPOSURES = 20, 28


class Browser:
    """Talks to Chromium over its debugging pipes, which it expects as files 3 and 4."""

    def __init__(self, profile):
        command = '"$0" --headless --no-sandbox --remote-debugging-pipe --user-data-dir="$1"'
        self.process = subprocess.Popen(
            ["sh", "-c", f"exec {command} 3<&0 4>&1 >/dev/null 2>&1",
             os.environ.get("CHROME_PATH", "chromium"), profile],
            stdin=subprocess.PIPE, stdout=subprocess.PIPE, bufsize=0)
        self.unread, self.calls = b"", 0

    def call(self, method, session=None, **params):
        self.calls += 1
        message = {"id": self.calls, "method": method, "params": params}
        if session:
            message["sessionId"] = session
        self.process.stdin.write(json.dumps(message).encode() + b"\0")
        reply = self.receive(lambda it: it.get("id") == self.calls)
        assert "result" in reply, reply
        return reply["result"]

    def receive(self, is_wanted):
        while True:
            while b"\0" not in self.unread:
                received = self.process.stdout.read(65536)
                assert received, "Chromium has stopped"
                self.unread += received
            text, self.unread = self.unread.split(b"\0", 1)
            message = json.loads(text)
            if is_wanted(message):
                return message

    def close(self):
        self.call("Browser.close")
        self.process.wait()


class Window:
    def __init__(self, browser, address):
        target = browser.call("Target.createTarget", url="about:blank", newWindow=True)
        session = browser.call("Target.attachToTarget", flatten=True, **target)["sessionId"]
        self.browser, self.address = browser, address
        self.call = functools.partial(browser.call, session=session)
        self.call("Page.enable")
        self.reload()

    def run(self, script):
        reply = self.call("Runtime.evaluate", expression=script, returnByValue=True)
        assert "exceptionDetails" not in reply, reply
        return reply["result"].get("value")

    def text(self, selector):
        return self.run(f"document.querySelector({selector!r})?.textContent")

    def wait_for(self, selector):
        deadline = time.monotonic() + 20
        while self.text(selector) is None:
            assert time.monotonic() < deadline, f"{selector} never appeared"
            time.sleep(0.01)

    def click(self, label):
        self.run(f"""[...document.querySelectorAll("button")]
            .find(button => (button.ariaLabel ?? button.textContent) == {label!r}).click()""")

    def expose(self, seconds):
        self.click(f"Expose {seconds} s")
        self.wait_for(".easel.lit")
        self.wait_for(".easel:not(.lit)")

    def reload(self):
        self.call("Page.navigate", url=self.address)
        self.browser.receive(lambda it: it.get("method") == "Page.loadEventFired")
        self.wait_for(".bench")


def play_round(tray, other):
    for window in (tray, other):
        window.run("localStorage.clear(); sessionStorage.clear()")
        window.reload()

    other.click("Misty wood")
    other.wait_for(".bench")
    for label in ("Take a sheet", "A second less", "A second less"):
        other.click(label)
    time.sleep(0.5)
    tray.click("Take a sheet")
    tray.expose(4)
    tray.click("Develop")

    for _ in range(EXPOSURES):
        other.expose(2)
    shown = other.text(".tally li")
    other.reload()
    labels = [shown, other.text(".tally li")]
    assert labels == [f"{2 * EXPOSURES} s"] * 2, f"light was lost: {labels}"

    # The lamp alone was on for over two of the tray's minutes.
    clock = tray.text("[role=timer]") or tray.text(".recipe li:last-child")
    assert clock >= "1:30", f"the tray's clock stopped at {clock}"
    print(f"The label is {shown}, and the tray has got to {clock}.", flush=True)


class QuietFiles(http.server.SimpleHTTPRequestHandler):
    def log_message(self, *_):
        pass


def serve(folder):
    files = functools.partial(QuietFiles, directory=folder)
    server = http.server.ThreadingHTTPServer(("127.0.0.1", 0), files)
    threading.Thread(target=server.serve_forever, daemon=True).start()
    return f"http://127.0.0.1:{server.server_port}/"


def check(site):
    address = serve(site)
    with tempfile.TemporaryDirectory(ignore_cleanup_errors=True) as profile:
        browser = Browser(profile)
        try:
            tray, other = Window(browser, address), Window(browser, address)
            for _ in range(ROUNDS):
                play_round(tray, other)
        finally:
            browser.close()


if __name__ == "__main__":
    subprocess.run(["stet", "build"], check=True)
    check("site/tmp/site")
