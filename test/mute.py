#!/usr/bin/env python3
"""Listens to the built page in Chromium, since a page test can't hear it."""
import contextlib
import functools
import http.server
import json
import os
import pathlib
import shutil
import signal
import subprocess
import sys
import tempfile
import threading
import time

EAR = pathlib.Path(__file__).with_name("ear.js").read_text()


class Browser:
    """Speaks the DevTools protocol, which Chromium reads from file 3 and writes to file 4."""

    def __init__(self, profile):
        program = os.environ.get("CHROME_PATH") or shutil.which("chromium") or "google-chrome"
        flags = ["--headless", "--remote-debugging-pipe", f"--user-data-dir={profile}"]
        if os.geteuid() == 0:
            flags.append("--no-sandbox")  # It won't start as root otherwise.
        self.process = subprocess.Popen(
            ["sh", "-c", 'exec "$@" 3<&0 4>&1 >/dev/null 2>&1', "sh", program, *flags],
            stdin=subprocess.PIPE,
            stdout=subprocess.PIPE,
        )

    def send(self, method, session=None, **params):
        message = {"id": 1, "method": method, "params": params}
        if session:
            message["sessionId"] = session
        self.process.stdin.write(json.dumps(message).encode() + b"\0")
        self.process.stdin.flush()
        while "id" not in (reply := self.receive()):
            pass
        assert "error" not in reply, reply
        return reply["result"]

    def receive(self):
        message = b""
        while (byte := self.process.stdout.read(1)) != b"\0":
            assert byte, "Chromium has gone"
            message += byte
        return json.loads(message)

    def close(self):
        self.process.stdin.close()
        self.process.wait()


class Tab:
    def __init__(self, browser, storage, url):
        self.browser = browser
        target = browser.send("Target.createTarget", url="about:blank", **storage)
        self.session = browser.send("Target.attachToTarget", flatten=True, **target)["sessionId"]
        self.send("Page.enable")
        self.send("Page.setBypassCSP", enabled=True)  # The ear's worklet is in a blob.
        self.send("Page.addScriptToEvaluateOnNewDocument", source=EAR)
        self.send("Page.navigate", url=url)
        self.run("until(() => document.querySelector('#hold'))")

    def send(self, method, **params):
        return self.browser.send(method, self.session, **params)

    def run(self, code):
        reply = self.send("Runtime.evaluate", expression=code, awaitPromise=True, userGesture=True)
        assert "exceptionDetails" not in reply, reply
        return reply["result"].get("value")

    def expect_silence(self, seconds):
        time.sleep(seconds)
        heard = self.run("secondsHeard()")
        assert heard <= 0.1, f"there was still sound {heard:.2f} s after Mute"


def mute_stops_the_applause(open_tab):
    tab = open_tab()
    tab.run("winMonday().then(untilHeard).then(() => press('Mute'))")
    tab.expect_silence(3)


def nothing_is_heard_from_mute_until_unmute(open_tab):
    tab = open_tab()

    # These are the first note before the browser has allowed it, a camera, a later note, and a note
    # that rings on into a pause.
    for moment in [
        "Promise.resolve(space('keydown'))",
        "untilAnotherEclipse()",
        "untilHeard()",
        "untilHeard().then(() => press('Pause'))",
    ]:
        tab.run(f"{moment}.then(() => press('Mute'))")
        tab.expect_silence(0.5)
        tab.run("space('keyup'); space('keydown')")
        tab.expect_silence(1)
        tab.run("press('Unmute'); untilHeard()")


def unmute_does_not_bring_back_what_was_cut_off(open_tab):
    tab = open_tab()
    tab.run("space('keydown'); untilHeard().then(() => { press('Pause'); press('Mute') })")
    tab.expect_silence(0.3)
    tab.run("press('Unmute')")
    tab.expect_silence(1)


def mute_works_when_it_cannot_be_saved(open_tab):
    tab = open_tab()
    tab.run("fillStorage(); space('keydown'); untilHeard().then(() => press('Mute'))")
    tab.expect_silence(1.5)
    assert tab.run("localStorage.getItem('eclipse-muted')") is None


def mute_in_one_tab_silences_the_others(open_tab):
    tab = open_tab()
    tab.run("addEventListener('storage', mark); space('keydown'); untilHeard()")
    open_tab().run("press('Mute')")
    tab.expect_silence(1.5)


TESTS = [
    mute_stops_the_applause,
    nothing_is_heard_from_mute_until_unmute,
    unmute_does_not_bring_back_what_was_cut_off,
    mute_works_when_it_cannot_be_saved,
    mute_in_one_tab_silences_the_others,
]


class QuietHandler(http.server.SimpleHTTPRequestHandler):
    def log_message(self, *_):
        pass


def main():
    handler = functools.partial(QuietHandler, directory=os.environ["SITE"])
    server = http.server.ThreadingHTTPServer(("127.0.0.1", 0), handler)
    threading.Thread(target=server.serve_forever, daemon=True).start()
    signal.signal(signal.SIGALRM, lambda *_: sys.exit("what the test was waiting for never came"))

    failures = 0
    with tempfile.TemporaryDirectory(ignore_cleanup_errors=True) as profile:
        with contextlib.closing(Browser(profile)) as browser:
            for test in TESTS:
                signal.alarm(120)
                storage = browser.send("Target.createBrowserContext")
                try:
                    test(lambda: Tab(browser, storage, f"http://127.0.0.1:{server.server_port}"))
                    print(f"ok: {test.__name__}", flush=True)
                except AssertionError as error:
                    failures += 1
                    print(f"FAILED: {test.__name__}: {error}", flush=True)
                browser.send("Target.disposeBrowserContext", **storage)
    return 1 if failures else 0


sys.exit(main())
