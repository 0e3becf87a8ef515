#!/usr/bin/env python3
"""Reads the page's pixels in high-contrast mode, which Stet's page tests can't turn on."""
import contextlib
import functools
import http.server
import json
import os
import subprocess
import sys
import tempfile
import threading
import time

# Each is a place, the keys to press, a button to click, and some labels that have to be there.
# "hints" isn't a key, but takes hints until the kingdom needs no more.
SCENES = [
    ("convoy-1", "2", None, ["2 village", "flying", "U____N", "Slide left", "Hint"]),
    ("voyage-2", "", "Atlas", ["2", "Windfall Vale", "0 of 3 stars"]),
    ("voyage-1", "", "Mute", ["Mute", "Undo"]),
    ("voyage-1", "", "How to play", ["hanging", "Close"]),
    ("voyage-2", "ArrowRight ArrowDown l w a", None, ["OLWVE, not a word", "GRAPE, sound"]),
    ("voyage-2", "Enter", None, ["Down with a crunch", "Take off again"]),
    ("voyage-12", "hints Enter", None, ["Home at last", "Share", "3 of 3 stars"]),
    ("convoy-1", "hints Enter", None, ["stands", "3 of 3 stars", "On to the village"]),
    ("convoy-1", "?", "Atlas", ["Convoy no. 1", "Best: 0 of 9"]),
]

# This is WCAG's for text. Icons are held to it too, since they're the buttons' only labels.
LEAST_CONTRAST = 4.5

# Finds each text and icon in view. Its ground is its median pixel, and its ink the most unlike that.
MEASURE = """async png => {
  const picture = await createImageBitmap(new Blob([Uint8Array.from(atob(png), c => c.charCodeAt(0))]));
  const canvas = new OffscreenCanvas(picture.width, picture.height).getContext("2d");
  canvas.drawImage(picture, 0, 0);
  const linear = value => value <= 10 ? value / 3294.6 : ((value / 255 + 0.055) / 1.055) ** 2.4;
  const ratio = (a, b) => (Math.max(a, b) + 0.05) / (Math.min(a, b) + 0.05);
  const marks = [], theme_ground = matchMedia("(prefers-color-scheme: dark)").matches ? 0 : 1;
  const measure = (element, label, box) => {
    if (!element.checkVisibility({ visibilityProperty: true, opacityProperty: true }) || box.width < 2) return;
    const { data } = canvas.getImageData(...[box.x, box.y, box.width, box.height].map(n => n * devicePixelRatio));
    const lights = [];
    for (let at = 0; at < data.length; at += 4) {
      lights.push(0.2126 * linear(data[at]) + 0.7152 * linear(data[at + 1]) + 0.0722 * linear(data[at + 2]));
    }
    lights.sort((a, b) => a - b);
    const ground = lights[lights.length >> 1];
    const contrast = Math.max(ratio(ground, lights[0]), ratio(ground, lights.at(-1)));
    const is_current = element.closest("[aria-current=true], [aria-pressed=true]") != null;
    marks.push({ label, contrast, is_current, against_theme: ratio(ground, theme_ground) });
  };

  const root = document.querySelector("dialog[open]") ?? document.body;
  const texts = document.createTreeWalker(root, NodeFilter.SHOW_TEXT), range = new Range();
  while (texts.nextNode()) {
    const text = texts.currentNode;
    range.selectNode(text);
    if (text.data.trim()) measure(text.parentElement, text.data.trim(), range.getClientRects()[0] ?? {});
  }
  for (const icon of root.querySelectorAll("svg.glyph")) {
    measure(icon, icon.closest("[aria-label]").ariaLabel, icon.getBoundingClientRect());
  }
  return marks;
}"""


class Files(http.server.SimpleHTTPRequestHandler):
    def log_message(self, *_):
        pass


class Tab:
    """A tab of Chromium's, which is driven through its debugging pipe."""

    def __init__(self, chromium):
        self.chromium, self.calls, self.unread, self.session = chromium, 0, b"", {}
        target = self.call("Target.createTarget", url="about:blank")
        self.session = self.call("Target.attachToTarget", flatten=True, **target)

    def call(self, method, **params):
        self.calls += 1
        message = {"id": self.calls, "method": method, "params": params, **self.session}
        self.chromium.stdin.write(json.dumps(message).encode() + b"\0")
        self.chromium.stdin.flush()
        while True:
            while b"\0" not in self.unread:
                self.unread += self.chromium.stdout.read1() or sys.exit("Chromium has stopped")
            text, self.unread = self.unread.split(b"\0", 1)
            reply = json.loads(text)
            if reply.get("id") == self.calls:
                return reply.get("result") if "result" in reply else sys.exit(str(reply))

    def run(self, code):
        reply = self.call("Runtime.evaluate", expression=code, returnByValue=True, awaitPromise=True)
        return sys.exit(str(reply)) if "exceptionDetails" in reply else reply["result"].get("value")

    def open_afresh(self, origin, place):
        self.call("Storage.clearDataForOrigin", origin=origin, storageTypes="local_storage")
        self.run("window.is_left = true")
        self.call("Page.navigate", url=f"{origin}/?land={place}")
        while not self.run("!window.is_left && document.activeElement?.id == 'game'"):
            time.sleep(0.05)

    def press(self, key):
        for kind in ["keyDown", "keyUp"]:
            self.call("Input.dispatchKeyEvent", type=kind, key=key)
        self.draw()

    def follow_hints(self):
        while not self.run("""document.querySelector("button[aria-label='Hint']").disabled"""):
            self.press("?")

    def click(self, label):
        self.run(f"""document.querySelector("button[aria-label='{label}']").click()""")
        self.draw()

    def draw(self):
        self.run("new Promise(drawn => requestAnimationFrame(() => setTimeout(drawn)))")

    def marks(self):
        png = self.call("Page.captureScreenshot")["data"]
        return self.run(f"({MEASURE})('{png}')")


@contextlib.contextmanager
def open_tab():
    with tempfile.TemporaryDirectory(ignore_cleanup_errors=True) as profile:
        command = [os.environ.get("CHROME_PATH", "chromium"), "--headless", "--remote-debugging-pipe"]
        command += [f"--user-data-dir={profile}"] + (["--no-sandbox"] if os.geteuid() == 0 else [])
        piped = ["sh", "-c", 'exec "$@" 3<&0 4>&1 >/dev/null 2>&1', "sh", *command]
        with subprocess.Popen(piped, stdin=subprocess.PIPE, stdout=subprocess.PIPE) as chromium:
            try:
                yield Tab(chromium)
            finally:
                chromium.terminate()


def faults_in(marks, labels):
    for label in set(labels) - {mark["label"] for mark in marks}:
        yield f"{label} isn't there"
    for mark in marks:
        if mark["contrast"] < LEAST_CONTRAST:
            yield f"{mark['label']} has a contrast of {mark['contrast']:.1f}"
        if mark["is_current"] and mark["against_theme"] < LEAST_CONTRAST:
            yield f"{mark['label']} is current, but doesn't stand out"


def main():
    files = functools.partial(Files, directory=os.environ["SITE"])
    server = http.server.ThreadingHTTPServer(("127.0.0.1", 0), files)
    threading.Thread(target=server.serve_forever, daemon=True).start()
    faults = []
    with open_tab() as tab:
        size = {"width": 1100, "height": 900, "deviceScaleFactor": 2, "mobile": False}
        tab.call("Emulation.setDeviceMetricsOverride", **size)
        for theme in ["light", "dark"]:
            media = {"forced-colors": "active", "prefers-color-scheme": theme, "prefers-reduced-motion": "reduce"}
            tab.call("Emulation.setEmulatedMedia", features=[{"name": k, "value": v} for k, v in media.items()])
            for place, keys, button, labels in SCENES:
                tab.open_afresh(f"http://127.0.0.1:{server.server_port}", place)
                for key in keys.split():
                    if key == "hints":
                        tab.follow_hints()
                    else:
                        tab.press(key)
                if button:
                    tab.click(button)
                faults += [f"{theme}, {place}: {fault}" for fault in faults_in(tab.marks(), labels)]
    sys.exit("\n".join(dict.fromkeys(faults)) or 0)


main()
