"""Plays the built site in Chromium, through DevTools.

It's for the two things that Stet's page tests can't do: restart the graphics, and force colors.
"""
import base64
import contextlib
import fcntl
import functools
import http.server
import json
import os
import shutil
import subprocess
import sys
import tempfile
import threading
import time

FLAGS = ["--headless", "--no-sandbox", "--remote-debugging-pipe", "--disable-background-networking"]


class QuietHandler(http.server.SimpleHTTPRequestHandler):
    def log_message(self, *_):
        pass


@contextlib.contextmanager
def open_browser(flags=()):
    program = os.environ.get("CHROME_PATH") or os.environ.get("CHROME") or shutil.which("chromium")
    if not program:
        sys.exit("Chromium wasn't found. Put it on the PATH, or set CHROME_PATH.")

    handler = functools.partial(QuietHandler, directory=os.environ["SITE"])
    server = http.server.ThreadingHTTPServer(("127.0.0.1", 0), handler)
    threading.Thread(target=server.serve_forever, daemon=True).start()
    (its_input, commands), (replies, its_output) = os.pipe(), os.pipe()

    # Chromium reads commands from descriptor 3, and replies on 4.
    def connect():
        copies = [fcntl.fcntl(end, fcntl.F_DUPFD, 10) for end in (its_input, its_output)]
        os.dup2(copies[0], 3)
        os.dup2(copies[1], 4)

    with tempfile.TemporaryDirectory(ignore_cleanup_errors=True) as profile:
        process = subprocess.Popen(
            [program, *FLAGS, *flags, f"--user-data-dir={profile}"],
            preexec_fn=connect, close_fds=False, stderr=subprocess.DEVNULL,
        )
        os.close(its_input)
        os.close(its_output)
        try:
            yield Browser(commands, replies, f"http://127.0.0.1:{server.server_port}")
        finally:
            process.terminate()
            process.wait()


class Browser:
    def __init__(self, commands, replies, site):
        self.commands, self.replies, self.site = open(commands, "wb"), replies, site
        self.sent, self.unread = 0, b""

    def call(self, method, session=None, **params):
        self.sent += 1
        command = {"id": self.sent, "method": method, "params": params}
        if session:
            command["sessionId"] = session
        self.commands.write(json.dumps(command).encode() + b"\0")
        self.commands.flush()
        while True:
            while b"\0" not in self.unread:
                self.unread += os.read(self.replies, 1 << 20) or sys.exit("Chromium has gone.")
            text, self.unread = self.unread.split(b"\0", 1)
            reply = json.loads(text)
            if reply.get("id") == self.sent:
                assert "result" in reply, (method, reply)
                return reply["result"]

    @contextlib.contextmanager
    def open_slope(self, code, width, height, pixel_ratio=1, is_touch=False, media=None, first=""):
        """Opens a tab with storage of its own. `first` is a script to run before the page's."""
        context = self.call("Target.createBrowserContext")
        target = self.call("Target.createTarget", url="about:blank", **context)
        tab = Tab(self, self.call("Target.attachToTarget", flatten=True, **target)["sessionId"])
        tab.call("Page.enable")
        tab.call("Page.addScriptToEvaluateOnNewDocument", source=first)
        tab.call(
            "Emulation.setDeviceMetricsOverride",
            width=width, height=height, deviceScaleFactor=pixel_ratio, mobile=is_touch,
        )
        tab.call("Emulation.setTouchEmulationEnabled", enabled=is_touch)

        # With reduced motion the picture keeps still, so that two looks at it can be compared.
        features = {"prefers-reduced-motion": "reduce", **(media or {})}
        tab.call(
            "Emulation.setEmulatedMedia",
            features=[{"name": name, "value": value} for name, value in features.items()],
        )
        tab.call("Page.navigate", url=f"{self.site}/?slope={code}")
        tab.wait_until("document.querySelector('.controls')")
        yield tab
        self.call("Target.disposeBrowserContext", **context)


class Tab:
    def __init__(self, browser, session):
        self.browser, self.session = browser, session

    def call(self, method, **params):
        return self.browser.call(method, self.session, **params)

    def run(self, script):
        reply = self.call("Runtime.evaluate", expression=script, awaitPromise=True, returnByValue=True)
        assert "exceptionDetails" not in reply, (script, reply)
        return reply["result"].get("value")

    def wait_until(self, condition):
        deadline = time.monotonic() + 60
        while not self.run(f"Boolean({condition})"):
            assert time.monotonic() < deadline, f"This never came true: {condition}"
            time.sleep(0.05)

    def settle(self):
        self.run("new Promise(done => requestAnimationFrame(() => requestAnimationFrame(done)))")

    def text(self, selector):
        found = f"[...document.querySelectorAll({json.dumps(selector)})]"
        return self.run(f"{found}.map(it => it.textContent).join(' | ')")

    def click(self, label):
        buttons = "[...document.querySelectorAll('button')]"
        button = f"{buttons}.find(it => it.textContent.includes({json.dumps(label)}))"
        self.wait_until(button)
        self.run(f"{button}.click()")
        self.settle()

    def slide(self, name, value):
        self.run(f"""{{
            const slider = document.querySelector('input[aria-label={name}]')
            slider.value = {value}
            slider.dispatchEvent(new Event('input', {{ bubbles: true }}))
        }}""")
        self.settle()

    def aim(self, along, depth):
        self.slide("Along", along)
        self.slide("Depth", depth)

    def probe(self, along, depth, hour):
        self.aim(along, depth)
        self.slide("Hour", hour)
        self.click("Probe at")

    def bury_an_egg(self, along, depth):
        self.aim(along, depth)
        self.click("Bury")
        self.click("Bury it")

    def box(self, selector):
        return self.run(
            f"document.querySelector({json.dumps(selector)}).getBoundingClientRect().toJSON()"
        )

    def look(self, box):
        """The pixels on the screen within a box, as (red, green, blue), row by row.

        They come from a screenshot, since reading a canvas would take it off the GPU.
        """
        self.settle()
        clip = {**box, "y": box["y"] + self.run("scrollY"), "scale": 1}
        shot = self.call("Page.captureScreenshot", clip=clip, optimizeForSpeed=True)["data"]
        pixels = base64.b64decode(self.run(f"""(async () => {{
            const image = await createImageBitmap(new Blob([Uint8Array.fromBase64("{shot}")]))
            const pen = new OffscreenCanvas(image.width, image.height).getContext('2d', {{ willReadFrequently: true }})
            pen.drawImage(image, 0, 0)
            return new Uint8Array(pen.getImageData(0, 0, image.width, image.height).data).toBase64()
        }})()"""))
        return list(zip(pixels[0::4], pixels[1::4], pixels[2::4]))
