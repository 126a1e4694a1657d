"""Drives the built page in Chromium, for the scripts beside this file."""
import functools
import http.server
import json
import os
import select
import shutil
import subprocess
import tempfile
import threading
import time

# This runs before the page. The page's clock only moves in `play`, so that two pictures of the
# canvas can be compared.
PRELUDE = """
let now = 0, step = 0;
const nextFrame = requestAnimationFrame.bind(window);
window.requestAnimationFrame = draw => nextFrame(() => draw(now));
(function tick() { now += step; nextFrame(tick) })();
const canvas = () => document.querySelector("canvas");
const text = selector => document.querySelector(selector).textContent;

async function frames(count) {
  for (let i = 0; i < count; i++) await new Promise(nextFrame);
}

async function play(seconds) {
  step = 250;
  await frames(4 * seconds);
  step = 0;
  await frames(2);
}
"""


class Files(http.server.SimpleHTTPRequestHandler):
    def log_message(self, *_):
        pass


class Page:
    """A window of 1000 by 720, which is driven by DevTools' protocol."""

    def __init__(self, chromium, address, prelude):
        self.chromium, self.sent, self.unread = chromium, 0, b""
        target = self.send("Target.createTarget", url="about:blank")
        self.session = self.send("Target.attachToTarget", flatten=True, **target)["sessionId"]
        self.call("Page.enable")
        self.call("Page.addScriptToEvaluateOnNewDocument", source=PRELUDE + prelude)
        self.call("Emulation.setDeviceMetricsOverride",
                  width=1000, height=720, deviceScaleFactor=1, mobile=False)
        self.call("Page.navigate", url=address)
        assert self.soon("document.querySelector('canvas')?.width == 1000"), "nothing is drawn"

    def send(self, method, envelope={}, **params):
        self.sent += 1
        message = {"id": self.sent, "method": method, "params": params, **envelope}
        self.chromium.stdin.write(json.dumps(message).encode() + b"\0")
        while (reply := self.receive()).get("id") != self.sent:
            pass
        assert "error" not in reply and "exceptionDetails" not in reply["result"], reply
        return reply["result"]

    def receive(self):
        while b"\0" not in self.unread:
            assert select.select([self.chromium.stdout], [], [], 120)[0], "Chromium doesn't answer"
            more = self.chromium.stdout.read(65536)
            assert more, "Chromium has gone"
            self.unread += more
        message, self.unread = self.unread.split(b"\0", 1)
        return json.loads(message)

    def call(self, method, **params):
        return self.send(method, {"sessionId": self.session}, **params)

    def run(self, code):
        reply = self.call("Runtime.evaluate", expression=code, awaitPromise=True)
        return reply["result"].get("value")

    def soon(self, condition):
        deadline = time.monotonic() + 60
        while not (is_true := self.run(condition)) and time.monotonic() < deadline:
            time.sleep(0.1)
        return is_true

    def press(self, *keys):
        for key in keys:
            for kind in ["keyDown", "keyUp"]:
                self.call("Input.dispatchKeyEvent", type=kind, key=key)


def try_page(check, prelude=""):
    """Gives `check` the built page. `prelude` is JavaScript that runs before the page does."""
    path = os.environ.get("CHROME") or os.environ.get("CHROME_PATH") or shutil.which("chromium")
    assert path, "Chromium wasn't found on PATH, or by CHROME or CHROME_PATH"
    files = functools.partial(Files, directory=os.environ["SITE"])
    server = http.server.ThreadingHTTPServer(("127.0.0.1", 0), files)
    threading.Thread(target=server.serve_forever, daemon=True).start()
    with tempfile.TemporaryDirectory(ignore_cleanup_errors=True) as profile:
        # Chromium reads its commands from descriptor 3, and answers on 4.
        chromium = subprocess.Popen(
            ["sh", "-c", 'exec "$@" 3<&0 4>&1 </dev/null >/dev/null 2>&1', "sh", path,
             "--headless", "--no-sandbox", "--remote-debugging-pipe", f"--user-data-dir={profile}",
             "--disable-gpu", "--disable-gpu-process-crash-limit"],
            stdin=subprocess.PIPE, stdout=subprocess.PIPE, bufsize=0)
        try:
            check(Page(chromium, f"http://127.0.0.1:{server.server_port}/", prelude))
        finally:
            chromium.terminate()
            chromium.wait()
