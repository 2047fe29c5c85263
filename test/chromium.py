"""Drives a real Chromium over the built page, for what a page test can't do."""
import contextlib
import functools
import http.server
import json
import os
import signal
import subprocess
import tempfile
import threading
import time
import unittest

# These win the sunny nest of 2027-03-01.
WINNING_MOVES = "313132242311q3e22w44r412444r33312333e422w14141q44r"

TALLY = "document.querySelector('.tally')?.textContent"

# A new tab then opens this nest, whatever today's date is.
CHOOSE_NEST = """
localStorage.choice = JSON.stringify({
  made_on: new Date().toLocaleDateString("sv"),
  nest: { date: "%s", weather: "%s" },
})
"""

MIDDLE_OF_CONTROL = """{
  const control = [...document.querySelectorAll("button, summary")]
    .find(control => (control.ariaLabel ?? control.textContent).startsWith(%s))
  control.scrollIntoView({ block: "nearest" })
  const box = control.getBoundingClientRect()
  ;[box.x + box.width / 2, box.y + box.height / 2]
}"""


class QuietHandler(http.server.SimpleHTTPRequestHandler):
    def log_message(self, *_):
        pass


class Browser:
    """Drives one tab through the DevTools protocol, whose messages each end with a zero byte."""

    def __init__(self, process, address):
        self.process, self.address, self.last_id = process, address, 0
        target = self.call("Target.createTarget", url=address)
        self.tab = self.call("Target.attachToTarget", flatten=True, **target)
        while not self.evaluate(TALLY):
            time.sleep(0.2)
        time.sleep(2)

    def call(self, method, tab=None, **params):
        self.last_id += 1
        request = {"id": self.last_id, "method": method, "params": params, **(tab or {})}
        self.process.stdin.write(json.dumps(request).encode() + b"\0")
        self.process.stdin.flush()
        while True:
            reply = json.loads(b"".join(iter(lambda: self.process.stdout.read(1) or b"\0", b"\0")))
            if reply.get("id") == self.last_id:
                return reply["result"]

    def evaluate(self, script):
        reply = self.call("Runtime.evaluate", self.tab, expression=script, returnByValue=True)
        return reply["result"].get("value")

    def wait_for(self, condition, seconds):
        deadline = time.monotonic() + seconds
        while not self.evaluate(condition):
            if time.monotonic() > deadline:
                return False
            time.sleep(0.1)
        return True

    def open_nest(self, date, weather):
        """Returns a new tab, at this nest."""
        self.evaluate(CHOOSE_NEST % (date, weather))
        return Browser(self.process, self.address)

    def click(self, label):
        self.click_at(*self.evaluate(MIDDLE_OF_CONTROL % json.dumps(label)))

    def click_at(self, x, y, count=1):
        mouse = {"x": x, "y": y, "button": "left", "clickCount": count}
        for kind in ["mousePressed", "mouseReleased"]:
            self.call("Input.dispatchMouseEvent", self.tab, type=kind, **mouse)

    def play(self, keys):
        for key in keys:
            for kind in ["keyDown", "keyUp"]:
                self.call("Input.dispatchKeyEvent", self.tab, type=kind, key=key)


class SiteTest(unittest.TestCase):
    """Serves the built page, for a test that opens its own browsers."""

    def setUp(self):
        self.profile = self.enterContext(tempfile.TemporaryDirectory(ignore_cleanup_errors=True))
        handler = functools.partial(QuietHandler, directory=os.environ.get("SITE", "site/tmp/site"))
        server = self.enterContext(http.server.ThreadingHTTPServer(("127.0.0.1", 0), handler))
        threading.Thread(target=server.serve_forever, daemon=True).start()
        self.addCleanup(server.shutdown)
        self.address = f"http://127.0.0.1:{server.server_port}/"

    @contextlib.contextmanager
    def open_and_then_kill(self, *flags):
        # Chromium reads the protocol from descriptor 3, and writes it to descriptor 4.
        command = ["sh", "-c", 'exec "$@" 3<&0 4>&1 >/dev/null 2>&1', "sh"]
        command += [os.environ.get("CHROME_PATH", "chromium"), "--headless", "--no-sandbox"]
        command += ["--disable-background-networking", "--remote-debugging-pipe"]
        command += [f"--user-data-dir={self.profile}", *flags]
        pipe = subprocess.PIPE
        with subprocess.Popen(command, stdin=pipe, stdout=pipe, start_new_session=True) as process:
            try:
                yield Browser(process, self.address)
            finally:
                os.killpg(process.pid, signal.SIGKILL)


class OpenPageTest(SiteTest):
    """Each test begins with the page open in `self.browser`, and nothing on it moving."""

    def setUp(self):
        super().setUp()
        self.browser = self.enterContext(self.open_and_then_kill("--force-prefers-reduced-motion"))


def run_tests(seconds):
    """Runs the script's tests, and stops them and their browsers if they take too long."""
    signal.signal(signal.SIGALRM, signal.default_int_handler)
    signal.alarm(seconds)
    unittest.main()
