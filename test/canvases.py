#!/usr/bin/env python3
"""Whichever of its canvases the browser wipes, and whenever, the picture is soon just as it was.

The canvases are found by watching the page draw, so one that's added later is tried too.
"""
import sys

sys.dont_write_bytecode = True
from chromium import open_browser

WATCH = """
    const copied = new Set()
    const drawImage = CanvasRenderingContext2D.prototype.drawImage
    CanvasRenderingContext2D.prototype.drawImage = function (source, ...rest) {
        copied.add(source)
        drawImage.call(this, source, ...rest)
    }

    // While the clock is stopped, frames still come but the time-lapse doesn't move.
    let isStopped = false, now = 0
    const request = requestAnimationFrame
    requestAnimationFrame = draw => request(time => draw(isStopped ? now : (now = time)))
    const frames = async count => { while (count--) await new Promise(request) }

    async function canvasesInUse() {
        copied.clear()
        await frames(2)
        return [document.querySelector('canvas'), ...copied]
    }

    // As the HTML standard has it, a canvas is wiped as it's lost, and again blank when it's back.
    async function takeAway(canvas) {
        const pen = canvas.getContext('2d')
        pen.isContextLost = () => true
        pen.reset()
        canvas.dispatchEvent(new Event('contextlost'))
        await frames(2)
        delete pen.isContextLost
        pen.reset()
        canvas.dispatchEvent(new Event('contextrestored'))
    }
"""


def try_each_canvas(tab, story):
    box = tab.box("canvas")
    before = tab.look(box)
    count = tab.run("canvasesInUse().then(all => all.length)")
    assert count >= 3, f"{story}: the picture, the earth and a map of the heat weren't all found"
    for index in range(count):
        tab.run(f"canvasesInUse().then(all => takeAway(all[{index}]))")
        assert tab.look(box) == before, f"{story}: the picture is wrong once canvas {index} is back"

    # Making them all anew for each frame would mend the picture too, but be far too slow.
    assert tab.run("(async () => (await canvasesInUse())[1] == (await canvasesInUse())[1])()"), story


with open_browser() as browser:
    for code, nests, width, height, pixel_ratio in [
        ("1-4821", [(100, 50)], 1280, 800, 1),
        ("6-5", [(100, 40), (150, 40), (300, 40)], 390, 800, 2),
    ]:
        with browser.open_slope(code, width, height, pixel_ratio, first=WATCH) as tab:
            tab.probe(200, 30, 6)
            try_each_canvas(tab, f"{code}'s search")
            for nest in nests:
                tab.bury_an_egg(*nest)
            try_each_canvas(tab, f"{code}'s ending")
            tab.click("Watch again")
            tab.wait_until("isStopped = document.querySelector('.incubating h2').textContent != 'Day 1'")
            try_each_canvas(tab, f"{code}'s time-lapse")
