"""Drives the built site in Chromium through DevTools, for what a page test can't stage."""
import base64
import contextlib
import functools
import http.server
import json
import os
import shutil
import signal
import subprocess
import sys
import tempfile
import threading
import time


class QuietFiles(http.server.SimpleHTTPRequestHandler):
    def log_message(self, *_):
        pass


@contextlib.contextmanager
def open_tab(*flags):
    program = os.environ.get("CHROME_PATH") or shutil.which("chromium") or sys.exit("no Chromium")
    signal.signal(signal.SIGALRM, lambda *_: sys.exit("timed out"))
    signal.alarm(400)
    files = functools.partial(QuietFiles, directory=os.environ["SITE"])
    server = http.server.ThreadingHTTPServer(("127.0.0.1", 0), files)
    threading.Thread(target=server.serve_forever, daemon=True).start()
    with tempfile.TemporaryDirectory(ignore_cleanup_errors=True) as profile:
        # DevTools reads from descriptor 3, and writes to 4.
        browser = subprocess.Popen(
            ["sh", "-c", 'exec "$@" 3<&0 4>&1 </dev/null >/dev/null 2>&1', "sh", program,
             "--headless", "--no-sandbox", "--remote-debugging-pipe", "--window-size=1280,800",
             f"--user-data-dir={profile}", *flags],
            stdin=subprocess.PIPE, stdout=subprocess.PIPE, start_new_session=True)
        try:
            yield Tab(browser, f"http://127.0.0.1:{server.server_port}")
        finally:
            # Chromium tidies up and quits when its pipe is closed.
            browser.stdin.close()
            try:
                browser.wait(20)
            except subprocess.TimeoutExpired:
                os.killpg(browser.pid, signal.SIGKILL)


def eventually(condition, complaint):
    deadline = time.monotonic() + 30
    while not condition():
        assert time.monotonic() < deadline, complaint
        time.sleep(0.1)


class Tab:
    def __init__(self, browser, origin):
        self.browser, self.origin, self.calls, self.unread = browser, origin, 0, b""
        self.session = None
        target = self.call("Target.createTarget", url="about:blank")
        self.session = self.call("Target.attachToTarget", flatten=True, **target)["sessionId"]

    def call(self, method, **params):
        self.calls += 1
        message = {"id": self.calls, "method": method, "params": params}
        if self.session:
            message["sessionId"] = self.session
        self.browser.stdin.write(json.dumps(message).encode() + b"\0")
        self.browser.stdin.flush()
        while True:
            while b"\0" not in self.unread:
                self.unread += self.browser.stdout.read1(1 << 20) or sys.exit("Chromium has gone")
            text, self.unread = self.unread.split(b"\0", 1)
            reply = json.loads(text)
            if reply.get("id") == self.calls:
                assert "result" in reply, reply
                return reply["result"]

    def run(self, code):
        reply = self.call(
            "Runtime.evaluate", expression=code, awaitPromise=True, returnByValue=True)
        assert "exceptionDetails" not in reply, reply
        return reply["result"].get("value")

    def set_media(self, features):
        listed = [{"name": name, "value": value} for name, value in features.items()]
        self.call("Emulation.setEmulatedMedia", features=listed)

    def visit(self, path, selector):
        self.call("Page.navigate", url=self.origin + path)
        eventually(lambda: self.count(selector) > 0, f"{path} has no {selector}")

    def load(self, launches=(), trials=(), **rest):
        """Opens a survey of spark-3. A launch is (from, angle, speed), and a trial (x, y, mass)."""
        survey = json.dumps({
            "id": {"level": "spark", "number": 3},
            "launches": [dict(zip(["bearing", "angle", "speed"], it)) for it in launches],
            "trials": [{"site": {"x": x, "y": y}, "mass": mass} for x, y, mass in trials],
            **rest,
        })
        self.visit("/icon.svg", "svg:root")
        self.run(f"localStorage.setItem('survey', {json.dumps(survey)})")
        self.visit("/", ".gauge")
        self.settle()

    def settle(self):
        self.run("""(async () => {
          for (let frame = 0; frame < 3; frame++) await new Promise(requestAnimationFrame)
          await Promise.allSettled(document.getAnimations().map(it => it.finished))
        })()""")

    def count(self, selector):
        return self.run(f"document.querySelectorAll({json.dumps(selector)}).length")

    def picture(self, selector):
        """Returns an element's pixels as they are on the screen, in rows of (red, green, blue)."""
        element = f"document.querySelector({json.dumps(selector)})"
        box = self.run(f"{element}.getBoundingClientRect().toJSON()")
        clip = {side: round(box[side]) for side in ["x", "y", "width", "height"]}
        png = self.call("Page.captureScreenshot", clip={**clip, "scale": 1})["data"]
        parts = base64.b64decode(self.run(f"""(async () => {{
          const image = await createImageBitmap(new Blob([Uint8Array.fromBase64("{png}")]))
          const pen = new OffscreenCanvas(image.width, image.height)
            .getContext("2d", {{ willReadFrequently: true }})
          pen.drawImage(image, 0, 0)
          return new Uint8Array(pen.getImageData(0, 0, image.width, image.height).data).toBase64()
        }})()"""))
        pixels = list(zip(parts[0::4], parts[1::4], parts[2::4]))
        return [pixels[at:at + clip["width"]] for at in range(0, len(pixels), clip["width"])]
