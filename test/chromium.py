"""What the scripts share: the built site, and a Chromium that can be closed or killed."""
import contextlib
import functools
import http.server
import json
import os
import shutil
import signal
import subprocess
import sys
import tempfile
import threading
import time

CHROMIUM = os.environ.get("CHROME_PATH") or os.environ.get("CHROME") or shutil.which("chromium")
KICKS = "document.querySelectorAll('.used').length"


def texts(selector):
    return f"[...document.querySelectorAll({json.dumps(selector)})].map(it => it.textContent)"


HEIGHTS = texts(".plan.set")


def storage_answers(when):
    """A script that holds back IndexedDB's answer to each `open` until the promise `when` is kept."""
    return """{
      const open = IDBFactory.prototype.open;
      IDBFactory.prototype.open = function (...args) {
        const request = open.apply(this, args);
        request.addEventListener("success", event => {
          event.stopImmediatePropagation();
          (%s).then(() => request.dispatchEvent(new Event("success")));
        }, { once: true });
        return request;
      };
    }""" % when


SLOW_STORAGE = storage_answers("new Promise(done => setTimeout(done, 3000))")

# It answers once a script has called `answer()`.
HELD_STORAGE = "let answer; const answered = new Promise(done => answer = done);"
HELD_STORAGE += storage_answers("answered")


class Browser:
    """A Chromium that's driven over a pipe, and is killed at the end of its `with`."""

    def __init__(self, profile):
        flags = ["--headless", "--remote-debugging-pipe", f"--user-data-dir={profile}"]
        if os.geteuid() == 0:
            flags.append("--no-sandbox")

        # Chromium takes commands on descriptor 3, and answers on 4.
        self.process = subprocess.Popen(
            ["sh", "-c", 'exec "$@" 3<&0 4>&1 </dev/null >/dev/null 2>&1', "sh", CHROMIUM, *flags],
            stdin=subprocess.PIPE, stdout=subprocess.PIPE, start_new_session=True,
        )
        self.session = {}

    def __enter__(self):
        return self

    def __exit__(self, *_):
        with contextlib.suppress(ProcessLookupError):
            os.killpg(self.process.pid, signal.SIGKILL)
        self.process.wait()

    def close(self):
        """Closes it as a person would, so that all its storage is written."""
        self.session = {}
        self.call("Browser.close")
        self.process.wait()

    def call(self, method, **params):
        command = {"id": 1, "method": method, "params": params, **self.session}
        self.process.stdin.write(json.dumps(command).encode() + b"\0")
        self.process.stdin.flush()
        while True:
            message = b""
            while (byte := self.process.stdout.read(1)) != b"\0":
                assert byte, "Chromium has gone"
                message += byte
            reply = json.loads(message)
            if "id" in reply:
                return reply.get("result", {})

    def visit(self, address, script="", slowdown=1):
        """Opens a tab that runs `script` before the page, and returns as the page is first drawn."""
        self.session = {}
        target = self.call("Target.createTarget", url="about:blank")
        self.session = self.call("Target.attachToTarget", flatten=True, **target)
        self.call("Page.enable")
        self.call("Page.addScriptToEvaluateOnNewDocument", source=script)
        self.call("Emulation.setCPUThrottlingRate", rate=slowdown)
        self.call("Page.navigate", url=address)
        self.expect("!!document.querySelector('main')", True, pause=0)

    def open(self, address):
        self.visit(address)
        self.wait_until_ready()

    def wait_until_ready(self):
        self.expect("!!document.querySelector('main:not([aria-busy=true])')", True)

    def run(self, code):
        reply = self.call("Runtime.evaluate", expression=code, returnByValue=True, awaitPromise=True)
        return reply.get("result", {}).get("value")

    def click(self, selector):
        self.run(f"document.querySelector({json.dumps(selector)}).click()")

    def press(self, key):
        """Unlike `click`, this is input that the page can't tell from a person's."""
        for kind in ["keyDown", "keyUp"]:
            self.call("Input.dispatchKeyEvent", type=kind, key=key, code=f"Key{key.upper()}")

    def click_as_person(self, element, count=1):
        """`count` says which click of a quick run this is."""
        x, y = self.run(f"""{{
          {element}.scrollIntoView({{ block: "center" }});
          const box = {element}.getBoundingClientRect();
          [box.x + box.width / 2, box.y + box.height / 2]
        }}""")
        for kind in ["mousePressed", "mouseReleased"]:
            self.call("Input.dispatchMouseEvent", type=kind, x=x, y=y, button="left", clickCount=count)

    def expect(self, code, expected, pause=0.1):
        deadline = time.monotonic() + 30
        while (found := self.run(code)) != expected:
            assert time.monotonic() < deadline, f"{code} is {found}, and not {expected}"
            time.sleep(pause)

    def set_heights(self, count):
        for done in range(count):
            self.click("#choose")
            self.expect(f"{HEIGHTS}.length", done + 1)

    def start_show(self):
        self.click("#start")
        self.expect("!!document.querySelector('dialog[open]')", True)
        self.click("dialog .primary")
        self.expect("!!document.querySelector('.program')", True)

    def finish_evening(self):
        self.set_heights(5)
        self.start_show()
        self.click(".program button")

    def wait_for_copy(self):
        """The page copies each save to IndexedDB a moment later. On a busy machine, opening a
        database of our own takes at least as long."""
        time.sleep(2)
        self.run("new Promise(done => indexedDB.open('crash test').onsuccess = () => done())")


class QuietHandler(http.server.SimpleHTTPRequestHandler):
    def log_message(self, *_):
        pass


@functools.cache
def serve_site():
    """Returns the site's address, and starts its server once. With no Chromium, it skips the script."""
    if not CHROMIUM:
        with open(os.environ["SKIP_FILE"], "w") as reason:
            reason.write("there's no Chromium")
        sys.exit()

    signal.signal(signal.SIGALRM, lambda *_: sys.exit("Chromium stopped answering"))
    signal.alarm(300)
    handler = functools.partial(QuietHandler, directory=os.environ["SITE"])
    server = http.server.ThreadingHTTPServer(("127.0.0.1", 0), handler)
    threading.Thread(target=server.serve_forever, daemon=True).start()
    return f"http://127.0.0.1:{server.server_port}/"


def new_profile():
    return tempfile.TemporaryDirectory(ignore_cleanup_errors=True)


def crash(profile, before, lost):
    """Plays `before` and closes the browser, and then plays `lost` and kills it."""
    with Browser(profile) as browser:
        before(browser)
        browser.wait_for_copy()
        browser.close()

    # Chromium may happen to write its local storage before the kill, so that's undone.
    local_storage = f"{profile}/Default/Local Storage"
    shutil.copytree(local_storage, f"{profile}/before")
    with Browser(profile) as browser:
        lost(browser)
        browser.wait_for_copy()
    shutil.rmtree(local_storage)
    os.rename(f"{profile}/before", local_storage)


@contextlib.contextmanager
def copy_of(profile):
    with new_profile() as copy:
        ignored = shutil.ignore_patterns("Singleton*")
        shutil.copytree(profile, copy, symlinks=True, ignore=ignored, dirs_exist_ok=True)
        yield copy
