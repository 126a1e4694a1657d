#!/usr/bin/env python3
"""Restarts Chromium's GPU process under the built page, which a page test can't do."""
import functools
import http.server
import json
import os
import select
import shutil
import subprocess
import tempfile
import threading
import time

# This runs before the page. The page's clock only moves in `play`, so that two pictures of the
# canvas can be compared.
PRELUDE = """
let now = 0, step = 0, before;
const nextFrame = requestAnimationFrame.bind(window);
window.requestAnimationFrame = draw => nextFrame(() => draw(now));
(function tick() { now += step; nextFrame(tick) })();
const canvas = () => document.querySelector("canvas");
const text = selector => document.querySelector(selector).textContent;

async function frames(count) {
  for (let i = 0; i < count; i++) await new Promise(nextFrame);
}

async function play(seconds) {
  step = 250;
  await frames(4 * seconds);
  step = 0;
  await frames(2);
}

function picture() {
  const { width, height } = canvas(), pen = new OffscreenCanvas(width, height).getContext("2d");
  pen.drawImage(canvas(), 0, 0);
  return new Uint32Array(pen.getImageData(0, 0, width, height).data.buffer);
}

const changedPixels = () => picture().filter((pixel, i) => pixel != before[i]).length;

// Every canvas that the page has made. The browser takes and gives back each one by itself.
const pens = [], getContext = HTMLCanvasElement.prototype.getContext;
HTMLCanvasElement.prototype.getContext = function (...options) {
  pens.push(getContext.apply(this, options));
  return pens.at(-1);
};

function resetAllOfWidth(width) {
  for (const pen of pens.filter(pen => pen.canvas.width == width)) {
    pen.canvas.dispatchEvent(new Event("contextlost"));
    pen.reset();
    pen.canvas.dispatchEvent(new Event("contextrestored"));
  }
}
"""


class Files(http.server.SimpleHTTPRequestHandler):
    def log_message(self, *_):
        pass


class Page:
    """A window of 1000 by 720, which is driven by DevTools' protocol."""

    def __init__(self, chromium, address):
        self.chromium, self.sent, self.unread = chromium, 0, b""
        target = self.send("Target.createTarget", url="about:blank")
        self.session = self.send("Target.attachToTarget", flatten=True, **target)["sessionId"]
        self.call("Page.enable")
        self.call("Page.addScriptToEvaluateOnNewDocument", source=PRELUDE)
        self.call("Emulation.setDeviceMetricsOverride",
                  width=1000, height=720, deviceScaleFactor=1, mobile=False)
        self.call("Page.navigate", url=address)
        assert self.soon("document.querySelector('canvas')?.width == 1000"), "nothing is drawn"

    def send(self, method, envelope={}, **params):
        self.sent += 1
        message = {"id": self.sent, "method": method, "params": params, **envelope}
        self.chromium.stdin.write(json.dumps(message).encode() + b"\0")
        while (reply := self.receive()).get("id") != self.sent:
            pass
        assert "error" not in reply and "exceptionDetails" not in reply["result"], reply
        return reply["result"]

    def receive(self):
        while b"\0" not in self.unread:
            assert select.select([self.chromium.stdout], [], [], 120)[0], "Chromium doesn't answer"
            more = self.chromium.stdout.read(65536)
            assert more, "Chromium has gone"
            self.unread += more
        message, self.unread = self.unread.split(b"\0", 1)
        return json.loads(message)

    def call(self, method, **params):
        return self.send(method, {"sessionId": self.session}, **params)

    def run(self, code):
        reply = self.call("Runtime.evaluate", expression=code, awaitPromise=True)
        return reply["result"].get("value")

    def soon(self, condition):
        deadline = time.monotonic() + 60
        while not (is_true := self.run(condition)) and time.monotonic() < deadline:
            time.sleep(0.1)
        return is_true

    def press(self, *keys):
        for key in keys:
            for kind in ["keyDown", "keyUp"]:
                self.call("Input.dispatchKeyEvent", type=kind, key=key)


def pull(page, first, second):
    """Joins two homes. Each is given by how far it is right of the shaft, and by its floor."""
    page.press(*["ArrowDown"] * 9)
    across, floor = 0, 1
    for next_across, next_floor in [first, second]:
        page.press(*["ArrowUp"] * (next_floor - floor), *["ArrowDown"] * (floor - next_floor))
        page.press(*["ArrowRight"] * (next_across - across), *["ArrowLeft"] * (across - next_across))
        page.press("k")
        across, floor = next_across, next_floor
    page.press("p")
    page.run("play(20)")


def expect_no_change(page, what, reset):
    words = page.run("before = picture(); text('main')")
    reset(page)
    changed = page.run("frames(3).then(changedPixels)")
    assert changed == 0, f"{what}: {changed} pixels aren't as they were"
    assert page.run("text('main')") == words, f"{what}: the page's words have changed"


def restart_gpu(page):
    page.run("var isBack = false; canvas().oncontextrestored = () => { isBack = true }")
    page.send("Browser.crashGpuProcess")
    assert page.soon("isBack"), "the browser never gave the canvas back"


def check(page):
    pull(page, (1, 5), (5, 5))
    page.press("p")
    page.run("play(8)")
    assert page.run("text('.wishes h2 small')") == "1 granted"
    expect_no_change(page, "a flat cloth with 5K–5P granted", restart_gpu)

    pull(page, (-7, 8), (7, 2))
    assert page.run("text('.hint')").startswith("3 doorways are open.")
    expect_no_change(page, "a tight cloth from 8C to 2R", restart_gpu)

    # Whatever the page keeps on a canvas, it can lose just that.
    for width in json.loads(page.run("JSON.stringify([...new Set(pens.map(it => it.canvas.width))])")):
        reset = lambda page: page.run(f"resetAllOfWidth({width})")
        expect_no_change(page, f"the canvases that are {width} wide", reset)


def main():
    path = os.environ.get("CHROME") or os.environ.get("CHROME_PATH") or shutil.which("chromium")
    assert path, "Chromium wasn't found on PATH, or by CHROME or CHROME_PATH"
    files = functools.partial(Files, directory=os.environ["SITE"])
    server = http.server.ThreadingHTTPServer(("127.0.0.1", 0), files)
    threading.Thread(target=server.serve_forever, daemon=True).start()
    with tempfile.TemporaryDirectory(ignore_cleanup_errors=True) as profile:
        # Chromium reads its commands from descriptor 3, and answers on 4.
        chromium = subprocess.Popen(
            ["sh", "-c", 'exec "$@" 3<&0 4>&1 </dev/null >/dev/null 2>&1', "sh", path,
             "--headless", "--no-sandbox", "--remote-debugging-pipe", f"--user-data-dir={profile}",
             "--disable-gpu", "--disable-gpu-process-crash-limit"],
            stdin=subprocess.PIPE, stdout=subprocess.PIPE, bufsize=0)
        try:
            check(Page(chromium, f"http://127.0.0.1:{server.server_port}/"))
        finally:
            chromium.terminate()
            chromium.wait()


main()
