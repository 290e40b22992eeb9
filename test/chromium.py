"""Drives the built page in Chromium, for what a page test can't do or see."""
import contextlib
import functools
import http.server
import json
import math
import os
import shutil
import subprocess
import tempfile
import threading
import time

# The page's clock moves only in `wait`, so a slow machine gets the same answers. Nothing is drawn.
PREPARATION = """
let now = 0, waiting = new Map(), next = 1;
Object.defineProperty(Event.prototype, "timeStamp", { get: () => now });
const realFrame = requestAnimationFrame.bind(window);
window.settle = () => new Promise(resolve => realFrame(() => realFrame(resolve)));
window.requestAnimationFrame = run => (waiting.set(next, run), next++);
window.cancelAnimationFrame = id => waiting.delete(id);
window.runFrames = async (count, milliseconds) => {
  for (let frame = 0; frame < count; frame++) {
    now += milliseconds;
    for (const [id, run] of [...waiting]) { waiting.delete(id); run(now); }
    await new Promise(resolve => setTimeout(resolve));
  }
};
GPURenderPassEncoder.prototype.draw = GPURenderPassEncoder.prototype.drawIndexed = () => {};
"""

BUTTONS = {"left": 1, "right": 2, "middle": 4}


class Tab:
    def __init__(self, commands, replies):
        self.commands, self.replies, self.unread, self.sent = commands, replies, b"", 0
        self.session, self.place, self.buttons = {}, (0, 0), []
        target = self.call("Target.createTarget", url="about:blank")
        self.session = self.call("Target.attachToTarget", flatten=True, **target)

    def call(self, method, **params):
        self.sent += 1
        command = {"id": self.sent, "method": method, "params": params, **self.session}
        os.write(self.commands, json.dumps(command).encode() + b"\0")
        while True:
            while b"\0" not in self.unread:
                more = os.read(self.replies, 65536)
                assert more, "Chromium has stopped"
                self.unread += more

            message, self.unread = self.unread.split(b"\0", 1)
            reply = json.loads(message)
            if reply.get("id") == self.sent:
                assert "error" not in reply, reply
                return reply["result"]

    def ask(self, code):
        reply = self.call("Runtime.evaluate", expression=code, awaitPromise=True, returnByValue=True)
        assert "exceptionDetails" not in reply, reply
        return reply["result"].get("value")

    def wait(self, seconds):
        """There are four frames a second, and the figures are read afresh in each whole one."""
        frames = math.ceil(seconds * 4)
        self.ask(f"runFrames({frames}, {seconds * 1000 / frames})")

    def ask_when_settled(self, code):
        """The browser scrolls and magnifies on another thread, and tells the page a frame later."""
        return self.ask(f"settle().then(() => {code})")

    def box(self, selector):
        return self.ask(f"document.querySelector({selector!r}).getBoundingClientRect().toJSON()")

    def middle_of(self, selector):
        box = self.box(selector)
        return box["x"] + box["width"] / 2, box["y"] + box["height"] / 2

    def text(self, selector):
        return self.ask(f"document.querySelector({selector!r})?.textContent")

    def suns_poured(self):
        self.press_key("5")
        self.wait(0.25)
        return int(self.text(".total dd").replace(",", ""))

    def probe_at(self, x, y):
        self.point_at(x, y)
        self.wait(0.25)
        return self.text(".probe dl")

    def is_zoomed_in(self):
        return self.text("[aria-label='Zoom out'][aria-disabled=false]") is not None

    def press_key(self, key):
        for kind in ["keyDown", "keyUp"]:
            self.call("Input.dispatchKeyEvent", type=kind, key=key)

    def mouse(self, kind, button):
        x, y = self.place
        buttons = sum(BUTTONS[name] for name in self.buttons)
        clicks = int(kind != "mouseMoved")
        self.call(
            "Input.dispatchMouseEvent",
            type=kind, x=x, y=y, button=button, buttons=buttons, clickCount=clicks,
        )

    def point_at(self, x, y):
        self.place = (x, y)
        self.mouse("mouseMoved", self.buttons[0] if self.buttons else "none")

    def button_down(self, button):
        self.buttons.append(button)
        self.mouse("mousePressed", button)

    def button_up(self, button):
        self.buttons.remove(button)
        self.mouse("mouseReleased", button)

    def touch(self, kind, places):
        points = [{"id": finger, "x": x, "y": y} for finger, (x, y) in enumerate(places)]
        self.call("Input.dispatchTouchEvent", type=kind, touchPoints=points)

    def slide(self, starts, ends):
        """Puts a finger on each of `starts`, slides them all to `ends`, and lifts them."""
        self.touch("touchStart", starts)
        for step in range(1, 7):
            self.touch("touchMove", [
                (x + (to_x - x) * step / 6, y + (to_y - y) * step / 6)
                for (x, y), (to_x, to_y) in zip(starts, ends)
            ])
            self.wait(0.1)

        self.touch("touchEnd", [])


class Files(http.server.SimpleHTTPRequestHandler):
    def log_message(self, *_):
        pass


@contextlib.contextmanager
def open_galaxy(width, height, has_touch_screen=False):
    """Opens the first galaxy, paused."""
    with contextlib.ExitStack() as stack:
        files = functools.partial(Files, directory=os.environ["SITE"])
        server = stack.enter_context(http.server.ThreadingHTTPServer(("127.0.0.1", 0), files))
        threading.Thread(target=server.serve_forever, daemon=True).start()
        stack.callback(server.shutdown)

        profile = stack.enter_context(tempfile.TemporaryDirectory(ignore_cleanup_errors=True))
        browser = subprocess.Popen(
            [
                # Chromium takes its commands on file 3, and replies on file 4.
                "sh", "-c", 'exec "$@" 3<&0 4>&1 >/dev/null 2>&1', "sh",
                os.environ.get("CHROME_PATH") or shutil.which("chromium") or "google-chrome",
                "--headless", "--remote-debugging-pipe", f"--user-data-dir={profile}",
                "--enable-unsafe-webgpu", "--use-webgpu-adapter=swiftshader",
                "--enable-features=Vulkan", "--use-vulkan=swiftshader", "--use-angle=swiftshader",
                "--disable-background-networking", "--force-prefers-reduced-motion",
                # Root can't have Chromium's sandbox.
                *(["--no-sandbox"] if os.geteuid() == 0 else []),
            ],
            stdin=subprocess.PIPE,
            stdout=subprocess.PIPE,
        )
        stack.enter_context(browser)
        stack.callback(browser.terminate)

        tab = Tab(browser.stdin.fileno(), browser.stdout.fileno())
        tab.call("Page.enable")
        tab.call("Page.addScriptToEvaluateOnNewDocument", source=PREPARATION)
        tab.call("Emulation.setTouchEmulationEnabled", enabled=has_touch_screen, maxTouchPoints=5)
        tab.call(
            "Emulation.setDeviceMetricsOverride",
            width=width, height=height, deviceScaleFactor=1, mobile=has_touch_screen,
        )
        tab.call("Page.navigate", url=f"http://127.0.0.1:{server.server_port}/")
        deadline = time.monotonic() + 300
        while tab.text(".ledger") is None:
            assert time.monotonic() < deadline, "the galaxy never appeared"
            tab.ask("window.runFrames?.(1, 0)")

        yield tab
