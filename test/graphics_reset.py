#!/usr/bin/env python3
"""Restarts Chromium's GPU process under the built page, which a page test can't do."""
import json
import sys

sys.dont_write_bytecode = True
from chromium import try_page

PICTURES = """
let before;

function picture() {
  const { width, height } = canvas(), pen = new OffscreenCanvas(width, height).getContext("2d");
  pen.drawImage(canvas(), 0, 0);
  return new Uint32Array(pen.getImageData(0, 0, width, height).data.buffer);
}

const changedPixels = () => picture().filter((pixel, i) => pixel != before[i]).length;

// Every canvas that the page has made. The browser takes and gives back each one by itself.
const pens = [], getContext = HTMLCanvasElement.prototype.getContext;
HTMLCanvasElement.prototype.getContext = function (...options) {
  pens.push(getContext.apply(this, options));
  return pens.at(-1);
};

function resetAllOfWidth(width) {
  for (const pen of pens.filter(pen => pen.canvas.width == width)) {
    pen.canvas.dispatchEvent(new Event("contextlost"));
    pen.reset();
    pen.canvas.dispatchEvent(new Event("contextrestored"));
  }
}
"""


def pull(page, first, second):
    """Joins two homes. Each is given by how far it is right of the shaft, and by its floor."""
    page.press(*["ArrowDown"] * 9)
    across, floor = 0, 1
    for next_across, next_floor in [first, second]:
        page.press(*["ArrowUp"] * (next_floor - floor), *["ArrowDown"] * (floor - next_floor))
        page.press(*["ArrowRight"] * (next_across - across), *["ArrowLeft"] * (across - next_across))
        page.press("k")
        across, floor = next_across, next_floor
    page.press("p")
    page.run("play(20)")


def expect_no_change(page, what, reset):
    words = page.run("before = picture(); text('main')")
    reset(page)
    changed = page.run("frames(3).then(changedPixels)")
    assert changed == 0, f"{what}: {changed} pixels aren't as they were"
    assert page.run("text('main')") == words, f"{what}: the page's words have changed"


def restart_gpu(page):
    page.run("var isBack = false; canvas().oncontextrestored = () => { isBack = true }")
    page.send("Browser.crashGpuProcess")
    assert page.soon("isBack"), "the browser never gave the canvas back"


def check(page):
    canvases = page.run("pens.length")
    pull(page, (1, 5), (5, 5))
    page.press("p")
    page.run("play(8)")
    assert page.run("text('.wishes h2 small')") == "1 granted"
    assert page.run("pens.length") == canvases, "the sheets were made again with no reset"
    expect_no_change(page, "a flat cloth with 5K–5P granted", restart_gpu)

    pull(page, (-7, 8), (7, 2))
    assert page.run("text('.hint')").startswith("3 doorways are open.")
    expect_no_change(page, "a tight cloth from 8C to 2R", restart_gpu)

    # Whatever the page keeps on a canvas, it can lose just that.
    for width in json.loads(page.run("JSON.stringify([...new Set(pens.map(it => it.canvas.width))])")):
        reset = lambda page: page.run(f"resetAllOfWidth({width})")
        expect_no_change(page, f"the canvases that are {width} wide", reset)


try_page(check, PICTURES)
