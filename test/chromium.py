"""Serves the built site and drives it in Chromium, for what a page test can't see.

A page test's steps wait until every file has been read, and its clock doesn't show how long that took.
"""
import contextlib
import functools
import http.server
import json
import os
import subprocess
import sys
import tempfile
import threading
import time

HEADER = "time,bsp,aws,awa,hdg,rpm\n"
TEN_O_CLOCK = 1_781_258_400  # On 2026-06-12.
DAY = 86_400
LONGEST_WAIT = 400

# `press` says whether it found what to press. `watch` calls `look` now, and after each change.
HELPERS = """
window.press = (selector, text) =>
  [...document.querySelectorAll(selector)].some(it => it.textContent == text && !it.click())
window.watch = look => {
  new MutationObserver(look).observe(document, { subtree: true, childList: true, characterData: true })
  look()
}
"""


class Site(http.server.SimpleHTTPRequestHandler):
    def log_message(self, *_):
        pass

    def handle(self):
        # A reload may hang up in the middle of a reply.
        with contextlib.suppress(ConnectionError):
            super().handle()


class Browser:
    """Has an empty profile, and a folder for logs and downloads."""

    def __enter__(self):
        site = functools.partial(Site, directory=os.environ["SITE"])
        self.server = http.server.ThreadingHTTPServer(("127.0.0.1", 0), site)
        threading.Thread(target=self.server.serve_forever, daemon=True).start()
        self.folder = tempfile.TemporaryDirectory(ignore_cleanup_errors=True)
        self.process = subprocess.Popen(
            ["sh", "-c", 'exec "$0" "$@" 3<&0 4>&1 >/dev/null 2>&1',
             os.environ.get("CHROME_PATH", "chromium"), "--headless", "--no-sandbox",
             "--remote-debugging-pipe", f"--user-data-dir={self.path('profile')}"],
            stdin=subprocess.PIPE, stdout=subprocess.PIPE)
        self.unread = b""
        self.call("Browser.setDownloadBehavior", {"behavior": "allow", "downloadPath": self.folder.name})
        return self

    def __exit__(self, *_):
        self.call("Browser.close", {})
        self.process.wait()
        self.server.shutdown()
        self.folder.cleanup()

    def call(self, method, params, **session):
        request = {"id": 1, "method": method, "params": params, **session}
        self.process.stdin.write(json.dumps(request).encode() + b"\0")
        self.process.stdin.flush()
        while True:
            while b"\0" not in self.unread:
                self.unread += self.process.stdout.read1() or sys.exit("Chromium has gone.")
            message, self.unread = self.unread.split(b"\0", 1)
            reply = json.loads(message)
            if "id" in reply:
                return reply.get("result", {})

    def path(self, name):
        return os.path.join(self.folder.name, name)

    def write(self, name, text):
        with open(self.path(name), "w") as file:
            file.write(text)
        return self.path(name)

    def take_download(self, name):
        wait_until(lambda: os.path.exists(self.path(name)) and os.path.getsize(self.path(name)), name)
        with open(self.path(name)) as file:
            text = file.read()
        os.remove(self.path(name))
        return text


def wait_until(find, what):
    deadline = time.monotonic() + LONGEST_WAIT
    while not (found := find()):
        if time.monotonic() > deadline:
            sys.exit(f"Gave up waiting for {what}")
        time.sleep(0.05)
    return found


class Tab:
    def __init__(self, browser):
        self.browser = browser
        target = browser.call("Target.createTarget", {"url": "about:blank", "newWindow": True})
        self.session = browser.call("Target.attachToTarget", {**target, "flatten": True})
        self.call("Page.enable")
        self.call("Page.addScriptToEvaluateOnNewDocument", source=HELPERS)
        self.call("Page.navigate", url=f"http://127.0.0.1:{browser.server.server_port}/")
        self.wait_for("!!document.querySelector('.stages')")

    def call(self, method, **params):
        return self.browser.call(method, params, **self.session)

    def run(self, script):
        return self.call("Runtime.evaluate", expression=script, returnByValue=True).get("result", {}).get("value")

    def wait_for(self, script):
        return wait_until(lambda: self.run(script), script)

    def wait_for_readings(self, count):
        self.wait_for(f"document.querySelector('.stages small').textContent == '{count:,} readings'")

    def press(self, selector, text):
        self.wait_for(f"press({json.dumps(selector)}, {json.dumps(text)})")

    def go_to(self, stage):
        self.press(".stages b", stage)

    def open_files(self, paths):
        field = self.call("Runtime.evaluate", expression="document.querySelector('input[type=file]')")
        self.call("DOM.setFileInputFiles", objectId=field["result"]["objectId"], files=paths)

    def reload(self, first=""):
        """The script `first` runs before the page's own."""
        added = self.call("Page.addScriptToEvaluateOnNewDocument", source=first)
        self.run("window.isOld = true")
        self.call("Page.reload")
        self.wait_for("!window.isOld")
        self.call("Page.removeScriptToEvaluateOnNewDocument", **added)


def rows(start, count, values):
    return "".join(f"{start + second},{values}\n" for second in range(count))
