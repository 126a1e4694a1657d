#!/usr/bin/env python3
"""Tries what a page test can't do: a right drag, the wheel over a point, and a loss of focus."""
import sys

sys.dont_write_bytecode = True
from chromium import try_page

# These are columns from the left, and floors from the ground, both counted from 0.
PLACES = {"shaft": (9, 4), "5K": (10, 4), "5P": (14, 4), "7C": (2, 6)}


def pixel(page, place):
    """A point of the window near a place's ceiling, while the whole cloth is flat and in view."""
    left, top, width, height = (
        page.run(f"canvas().getBoundingClientRect().{side}")
        for side in ["left", "top", "width", "height"])
    column, floor = PLACES[place]
    scale = 0.97 * width / 2400
    return (left + width / 2 + (120 * column - 1080) * scale,
            top + height / 2 + (387 - 100 * floor) * scale)


def mouse(page, kind, at, **details):
    page.call("Input.dispatchMouseEvent", type=kind, x=at[0], y=at[1], **details)
    page.run("frames(2)")


def hold(page, start, end, button="left"):
    mouse(page, "mouseMoved", start)
    mouse(page, "mousePressed", start, button=button, clickCount=1)
    mouse(page, "mouseMoved", end, button=button)


def drag(page, start, end, button="left"):
    hold(page, start, end, button)
    mouse(page, "mouseReleased", end, button=button, clickCount=1)
    page.run("play(1)")


def is_enabled(page, label):
    return page.run(f"""!Array.from(document.querySelectorAll("button"))
        .find(it => (it.ariaLabel ?? it.textContent) == "{label}")
        .matches(":disabled, [aria-disabled=true]")""")


def open_card(page):
    return page.run("document.querySelector('.home h2')?.textContent")


def a_right_drag_does_nothing(page):
    drag(page, pixel(page, "shaft"), pixel(page, "5P"), button="right")
    assert not is_enabled(page, "Unpick") and open_card(page) is None
    assert page.run("text('.hint')") == "Drag the elevator sideways, out of its shaft."


def losing_the_focus_lets_go_of_the_tassel(page):
    drag(page, pixel(page, "shaft"), pixel(page, "5K"))
    drag(page, pixel(page, "5K"), pixel(page, "5P"))
    x, y = pixel(page, "5P")
    hold(page, (x, y + 62), (x, y + 200))
    page.run("play(3)")
    assert page.run("text('.hint')").startswith("9 doorways are open.")
    page.run("window.dispatchEvent(new Event('blur')); play(5)")

    # The cable only comes out of a flat cloth.
    assert not is_enabled(page, "Unpick") and not is_enabled(page, "Pull")


def the_wheel_zooms_in_on_the_home_under_the_mouse(page):
    at = pixel(page, "7C")
    mouse(page, "mouseMoved", at)
    assert not is_enabled(page, "Zoom out")
    mouse(page, "mouseWheel", at, deltaX=0, deltaY=-300)
    assert is_enabled(page, "Zoom out")
    drag(page, at, at)
    assert open_card(page) == "7C · indoor garden"


try_page(a_right_drag_does_nothing)
try_page(losing_the_focus_lets_go_of_the_tassel)
try_page(the_wheel_zooms_in_on_the_home_under_the_mouse)
