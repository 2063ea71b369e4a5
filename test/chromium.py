"""What the scripts share: the built site, and a Chromium that can be closed or killed."""
import functools
import http.server
import json
import os
import shutil
import signal
import subprocess
import sys
import tempfile
import threading
import time

CHROMIUM = os.environ.get("CHROME_PATH") or os.environ.get("CHROME") or shutil.which("chromium")
KICKS = "document.querySelectorAll('.used').length"


def texts(selector):
    return f"[...document.querySelectorAll({json.dumps(selector)})].map(it => it.textContent)"


HEIGHTS = texts(".plan.set")


class Browser:
    """A Chromium that's driven over a pipe, and is killed at the end of its `with`."""

    def __init__(self, profile):
        flags = ["--headless", "--remote-debugging-pipe", f"--user-data-dir={profile}"]
        if os.geteuid() == 0:
            flags.append("--no-sandbox")

        # Chromium takes commands on descriptor 3, and answers on 4.
        self.process = subprocess.Popen(
            ["sh", "-c", 'exec "$@" 3<&0 4>&1 </dev/null >/dev/null 2>&1', "sh", CHROMIUM, *flags],
            stdin=subprocess.PIPE, stdout=subprocess.PIPE, start_new_session=True,
        )
        self.session = {}

    def __enter__(self):
        return self

    def __exit__(self, *_):
        os.killpg(self.process.pid, signal.SIGKILL)
        self.process.wait()

    def call(self, method, **params):
        command = {"id": 1, "method": method, "params": params, **self.session}
        self.process.stdin.write(json.dumps(command).encode() + b"\0")
        self.process.stdin.flush()
        while True:
            message = b""
            while (byte := self.process.stdout.read(1)) != b"\0":
                assert byte, "Chromium has gone"
                message += byte
            reply = json.loads(message)
            if "id" in reply:
                return reply.get("result", {})

    def open(self, address):
        target = self.call("Target.createTarget", url=address)
        self.session = self.call("Target.attachToTarget", flatten=True, **target)
        self.expect("document.querySelectorAll('.plan').length", 5)

    def run(self, code):
        reply = self.call("Runtime.evaluate", expression=code, returnByValue=True, awaitPromise=True)
        return reply.get("result", {}).get("value")

    def click(self, selector):
        self.run(f"document.querySelector({json.dumps(selector)}).click()")

    def expect(self, code, expected):
        deadline = time.monotonic() + 20
        while (found := self.run(code)) != expected:
            assert time.monotonic() < deadline, f"{code} is {found}, and not {expected}"
            time.sleep(0.1)

    def wait_for_copy(self):
        """The page copies each save to IndexedDB a moment later. On a busy machine, opening a
        database of our own takes at least as long."""
        time.sleep(2)
        self.run("new Promise(done => indexedDB.open('crash test').onsuccess = () => done())")


class QuietHandler(http.server.SimpleHTTPRequestHandler):
    def log_message(self, *_):
        pass


def serve_site():
    """Returns the site's address. A machine with no Chromium skips the script."""
    if not CHROMIUM:
        with open(os.environ["SKIP_FILE"], "w") as reason:
            reason.write("there's no Chromium")
        sys.exit()

    signal.signal(signal.SIGALRM, lambda *_: sys.exit("Chromium stopped answering"))
    signal.alarm(300)
    handler = functools.partial(QuietHandler, directory=os.environ["SITE"])
    server = http.server.ThreadingHTTPServer(("127.0.0.1", 0), handler)
    threading.Thread(target=server.serve_forever, daemon=True).start()
    return f"http://127.0.0.1:{server.server_port}/"


def new_profile():
    return tempfile.TemporaryDirectory(ignore_cleanup_errors=True)
