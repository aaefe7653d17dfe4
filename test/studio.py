"""Plays the built page in Chromium, and can record the sound that it makes."""
import array
import base64
import contextlib
import functools
import http.server
import json
import os
import pathlib
import shutil
import signal
import subprocess
import sys
import tempfile
import threading
import time

from ear import Recording


class Chromium:
    """A browser that's driven by the DevTools protocol, over pipes."""

    def __init__(self, profile):
        names = [os.environ.get("CHROME"), os.environ.get("CHROME_PATH"), "chromium",
                 "chromium-browser", "google-chrome", "chrome-headless-shell"]
        program = next((name for name in names if name and shutil.which(name)), None)
        if program is None:
            raise SystemExit("Chromium wasn't found. Put it on PATH, or name it in CHROME_PATH.")
        flags = ["--headless", "--remote-debugging-pipe", "--window-size=1280,900",
                 "--disable-background-networking", f"--user-data-dir={profile}"]
        if os.environ.get("STET_NO_BROWSER_SANDBOX"):
            flags.append("--no-sandbox")

        # Chromium expects its pipes as files 3 and 4.
        self.process = subprocess.Popen(
            ["sh", "-c", 'exec "$@" 3<&0 4>&1 </dev/null >/dev/null 2>&1', "sh", program, *flags],
            stdin=subprocess.PIPE, stdout=subprocess.PIPE)
        self.unread = b""
        self.calls = 0

    def call(self, method, session=None, **params):
        self.calls += 1
        request = {"id": self.calls, "method": method, "params": params}
        if session:
            request["sessionId"] = session
        self.process.stdin.write(json.dumps(request).encode() + b"\0")
        self.process.stdin.flush()
        while (reply := self.next_message()).get("id") != self.calls:
            pass
        if "error" in reply or "exceptionDetails" in reply["result"]:
            raise RuntimeError(f"{method} failed: {reply}")
        return reply["result"]

    def next_message(self):
        pieces = [self.unread]
        while b"\0" not in pieces[-1]:
            pieces.append(self.process.stdout.read1(1 << 20))
            if not pieces[-1]:
                raise RuntimeError("Chromium has quit")
        message, _, self.unread = b"".join(pieces).partition(b"\0")
        return json.loads(message)

    def close(self):
        self.process.stdin.close()  # Chromium quits when its pipe is closed.
        try:
            self.process.wait(20)
        except subprocess.TimeoutExpired:
            self.process.kill()


def remedy(words):
    return ("[...document.querySelectorAll('.trouble button')]"
            f".find(it => it.textContent.startsWith({json.dumps(words)}))")


class Tab:
    """A fresh page on a real clock, in a window of `size`. `script` runs before the page does."""

    def __init__(self, chromium, address, size=None, is_phone=False, script=""):
        target = chromium.call("Target.createTarget", url="about:blank")
        session = chromium.call("Target.attachToTarget", flatten=True, **target)["sessionId"]
        self.call = functools.partial(chromium.call, session=session)
        self.call("Page.enable")
        self.call("Emulation.setFocusEmulationEnabled", enabled=True)
        self.call("Emulation.setTouchEmulationEnabled", enabled=is_phone)
        if size:
            self.call("Emulation.setDeviceMetricsOverride", width=size[0], height=size[1],
                      deviceScaleFactor=1, mobile=is_phone)
        self.call("Page.addScriptToEvaluateOnNewDocument", source=script)
        self.call("Page.navigate", url=address)
        while not self.evaluate("document.querySelector('main') !== null"):
            time.sleep(0.02)

    def evaluate(self, expression):
        reply = self.call("Runtime.evaluate", expression=expression, awaitPromise=True,
                          returnByValue=True)
        return reply["result"].get("value")

    def wait(self, seconds):
        time.sleep(seconds)

    def comes_true(self, expression):
        """Waits for it, for long enough that a busy machine makes no difference."""
        end = time.monotonic() + 10
        while not self.evaluate(expression):
            if time.monotonic() > end:
                return False
            time.sleep(0.02)
        return True

    def close(self):
        self.call("Page.close")

    def send_key(self, kind, key):
        code = f"Digit{key}" if isinstance(key, int) else f"Key{key.upper()}"
        self.call("Input.dispatchKeyEvent", type=kind, key=str(key), code=code)

    def key_down(self, key):
        self.send_key("keyDown", key)

    def key_up(self, key):
        self.send_key("keyUp", key)

    def hold_key(self, key, seconds):
        self.key_down(key)
        self.wait(seconds)
        self.key_up(key)

    def write_tune(self, notes):
        self.click('button[aria-label="Write a tune"]')
        self.evaluate("document.querySelector('textarea').select()")
        self.call("Input.insertText", text=notes)
        self.activate(".composer .primary")

    def middle_of(self, selector):
        box = self.evaluate(
            f"document.querySelector({json.dumps(selector)}).getBoundingClientRect().toJSON()")
        return {"x": box["x"] + box["width"] / 2, "y": box["y"] + box["height"] / 2}

    def offers(self, words):
        """Whether the warning has a button whose words begin with these."""
        return self.evaluate(f"{remedy(words)} !== undefined")

    def accept(self, words):
        """Clicks that button."""
        assert self.offers(words), f"the warning doesn't offer “{words}”"
        self.call("Runtime.evaluate", userGesture=True, expression=f"{remedy(words)}.click()")

    def mouse(self, step, point):
        """`step` is "down", "move" or "up", with the left button."""
        kind = {"down": "mousePressed", "move": "mouseMoved", "up": "mouseReleased"}[step]
        self.call("Input.dispatchMouseEvent", type=kind, button="left", clickCount=1, **point)

    def finger(self, step, point=None):
        """The same for a finger, which is lifted from wherever it is."""
        kind = {"down": "touchStart", "move": "touchMove", "up": "touchEnd"}[step]
        self.call("Input.dispatchTouchEvent", type=kind,
                  touchPoints=[] if step == "up" else [point])

    def hover(self, point):
        self.call("Input.dispatchMouseEvent", type="mouseMoved", **point)

    def click(self, selector, held_for=0):
        point = self.middle_of(selector)
        self.mouse("down", point)
        self.wait(held_for)
        self.mouse("up", point)

    def activate(self, selector):
        """Sends a click with no press before it, as a screen reader may."""
        self.call("Runtime.evaluate", userGesture=True,
                  expression=f"document.querySelector({json.dumps(selector)}).click()")

    def tap(self, selector):
        self.finger("down", self.middle_of(selector))
        self.finger("up")


class RecordedTab(Tab):
    """A fresh page, with room to record for `seconds`. Its time passes only in `wait`."""

    def __init__(self, chromium, address, seconds):
        recorder = pathlib.Path(__file__).with_name("recorder.js").read_text()
        super().__init__(chromium, address, script=f"{recorder}\nrecorder.seconds = {seconds}")

    def wait(self, seconds, has_frames=True):
        self.evaluate(f"recorder.wait({seconds}, {json.dumps(has_frames)})")

    def finish(self):
        tape = self.evaluate("recorder.finish()")
        self.close()
        silence = bytes(4 * tape["lateBy"])
        channels = [array.array("f", silence + base64.b64decode(it)) for it in tape["channels"]]
        return Recording(tape["sampleRate"], channels)


class QuietFiles(http.server.SimpleHTTPRequestHandler):
    def log_message(self, *_):
        pass


@contextlib.contextmanager
def serving(site, kind):
    """Serves the built site, and gives a function that opens it in a new tab of this kind."""
    files = functools.partial(QuietFiles, directory=site)
    with (http.server.ThreadingHTTPServer(("127.0.0.1", 0), files) as server,
          tempfile.TemporaryDirectory(ignore_cleanup_errors=True) as profile,
          contextlib.closing(Chromium(profile)) as chromium):
        threading.Thread(target=server.serve_forever, daemon=True).start()
        yield functools.partial(kind, chromium, f"http://127.0.0.1:{server.server_port}/")


checks = []


def check(function):
    """Marks a function for `run_checks`. It's given a function that opens a tab."""
    checks.append(function)
    return function


def run_checks(kind):
    """Runs the script's checks on the site in $SITE, in tabs of this kind, and exits."""
    signal.signal(signal.SIGALRM, lambda *_: sys.exit("The page or Chromium has hung."))
    failures = 0
    with serving(os.environ["SITE"], kind) as open_tab:
        for run in checks:
            signal.alarm(120)
            title = run.__name__.replace("_", " ")
            try:
                run(open_tab)
                print(f"ok: {title}")
            except AssertionError as error:
                failures += 1
                print(f"FAILED: {title}: {error}")
    sys.exit(1 if failures else 0)
