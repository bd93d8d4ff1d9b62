#!/usr/bin/env python3
"""The picture comes back after the browser restarts its graphics."""
import sys

sys.dont_write_bytecode = True
from chromium import open_browser

# These put the canvases on a GPU that's drawn in software. Chromium would give it up after three crashes.
ON_A_GPU = [
    "--enable-gpu", "--use-angle=swiftshader", "--enable-unsafe-swiftshader", "--ignore-gpu-blocklist",
    "--enable-gpu-rasterization", "--disable-gpu-process-crash-limit",
]


def picture(tab):
    return tab.look(tab.box("canvas"))


def expect_picture(tab, before, story):
    # A canvas may come back in software, which smooths edges a little differently.
    differs = lambda a, b: max(abs(a[0] - b[0]), abs(a[1] - b[1]), abs(a[2] - b[2])) > 12
    share = sum(a != b and differs(a, b) for a, b in zip(picture(tab), before)) / len(before)
    assert share < 0.02, f"{story}: {share:.0%} of the picture is wrong"


def restart_graphics(tab):
    tab.run("""
        window.isBack = false
        document.querySelector('canvas').addEventListener('contextrestored', () => isBack = true)
    """)
    tab.browser.call("Browser.crashGpuProcess")
    tab.wait_until("isBack")
    tab.run("new Promise(done => setTimeout(done, 2000))")


def tap(tab, along, depth):
    box = tab.box("canvas")
    x = 44 + along * (box["width"] - 66) / 400
    y = box["height"] * (0.43 + 0.006 * depth) - 0.05 * x
    tab.call("Input.dispatchTouchEvent", type="touchStart", touchPoints=[{"x": box["x"] + x, "y": box["y"] + y}])
    tab.call("Input.dispatchTouchEvent", type="touchEnd", touchPoints=[])
    tab.settle()


def the_search_on_a_phone(browser):
    with browser.open_slope("1-4821", 390, 800, pixel_ratio=2, is_touch=True) as tab:
        tab.probe(100, 50, 5)
        tab.aim(300, 20)
        before = picture(tab)
        restart_graphics(tab)
        expect_picture(tab, before, "the search")
        assert tab.text(".readings-left, .slider b") == "9 readings left | 3.0 m | 20 cm | 05:00"
        tap(tab, 100, 50)
        assert tab.text(".slider b") == "1.0 m | 50 cm | 05:00"


def the_ending_twice(browser):
    with browser.open_slope("1-4821", 1280, 800) as tab:
        tab.bury_an_egg(100, 50)
        before = picture(tab)
        for story in ["the ending", "the ending, restarted again"]:
            restart_graphics(tab)
            expect_picture(tab, before, story)
            assert tab.text(".story").startswith("The nest stayed between 32.2° and 34.6°.")


with open_browser(ON_A_GPU) as browser:
    the_search_on_a_phone(browser)
    the_ending_twice(browser)
