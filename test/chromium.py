"""Drives the built page in Chromium, for the scripts beside this file."""
import contextlib
import functools
import http.server
import json
import os
import pathlib
import shutil
import signal
import subprocess
import sys
import tempfile
import threading


class Browser:
    """Speaks the DevTools protocol, which Chromium reads from file 3 and writes to file 4."""

    def __init__(self, profile):
        program = os.environ.get("CHROME_PATH") or shutil.which("chromium") or "google-chrome"
        flags = ["--headless", "--remote-debugging-pipe", f"--user-data-dir={profile}"]
        if os.geteuid() == 0:
            flags.append("--no-sandbox")  # It won't start as root otherwise.
        self.process = subprocess.Popen(
            ["sh", "-c", 'exec "$@" 3<&0 4>&1 >/dev/null 2>&1', "sh", program, *flags],
            stdin=subprocess.PIPE,
            stdout=subprocess.PIPE,
        )

    def send(self, method, session=None, **params):
        message = {"id": 1, "method": method, "params": params}
        if session:
            message["sessionId"] = session
        self.process.stdin.write(json.dumps(message).encode() + b"\0")
        self.process.stdin.flush()
        while "id" not in (reply := self.receive()):
            pass
        assert "error" not in reply, reply
        return reply["result"]

    def receive(self):
        message = bytearray()
        while (byte := self.process.stdout.read(1)) != b"\0":
            assert byte, "Chromium has gone"
            message += byte
        return json.loads(message)

    def close(self):
        self.process.stdin.close()
        self.process.wait()


class Tab:
    def __init__(self, browser, storage, url, script, bypass_policy):
        self.browser = browser
        target = browser.send("Target.createTarget", url="about:blank", **storage)
        self.session = browser.send("Target.attachToTarget", flatten=True, **target)["sessionId"]
        self.send("Page.enable")
        self.send("Page.setBypassCSP", enabled=bypass_policy)
        self.send("Page.addScriptToEvaluateOnNewDocument", source=script)
        self.send("Page.navigate", url=url)
        self.run("until(() => document.querySelector('#hold'))")

    def send(self, method, **params):
        return self.browser.send(method, self.session, **params)

    def run(self, code):
        options = {"awaitPromise": True, "returnByValue": True, "userGesture": True}
        reply = self.send("Runtime.evaluate", expression=code, **options)
        assert "exceptionDetails" not in reply, reply
        return reply["result"].get("value")

    def resize(self, width, height, scale=1):
        size = {"width": width, "height": height, "deviceScaleFactor": scale, "mobile": False}
        self.send("Emulation.setDeviceMetricsOverride", **size)

    def set_media(self, settings):
        features = [{"name": name, "value": value} for name, value in settings.items()]
        self.send("Emulation.setEmulatedMedia", features=features)


class QuietHandler(http.server.SimpleHTTPRequestHandler):
    def log_message(self, *_):
        pass


def run_tests(tests, *script_names, bypass_policy=False):
    """Each test is given a function that opens a tab, with hands.js and the named scripts in it."""
    folder = pathlib.Path(__file__).parent
    script = "".join((folder / name).read_text() for name in ["hands.js", *script_names])
    handler = functools.partial(QuietHandler, directory=os.environ["SITE"])
    server = http.server.ThreadingHTTPServer(("127.0.0.1", 0), handler)
    threading.Thread(target=server.serve_forever, daemon=True).start()
    url = f"http://127.0.0.1:{server.server_port}"
    signal.signal(signal.SIGALRM, lambda *_: sys.exit("what the test was waiting for never came"))

    failures = 0
    with tempfile.TemporaryDirectory(ignore_cleanup_errors=True) as profile:
        with contextlib.closing(Browser(profile)) as browser:
            for test in tests:
                signal.alarm(120)
                storage = browser.send("Target.createBrowserContext")
                try:
                    test(lambda: Tab(browser, storage, url, script, bypass_policy))
                    print(f"ok: {test.__name__}", flush=True)
                except AssertionError as error:
                    failures += 1
                    print(f"FAILED: {test.__name__}: {error}", flush=True)
                browser.send("Target.disposeBrowserContext", **storage)
    sys.exit(1 if failures else 0)
