#!/usr/bin/env python3
"""Looks at the built site in high-contrast themes, which a page test can't turn on."""
import functools
import http.server
import json
import os
import shutil
import subprocess
import sys
import tempfile
import threading
import time

LEAST_CONTRAST = 3

SCREENS = ["puzzle=heart", "puzzle=heart&by=numbers", "lucky=gentle&number=7", "gallery", "workshop"]

# Gives each enabled control's least contrast, among its icons and words, from a screenshot. What's
# behind one is the commonest color in its box, and its own is the color there that stands out most.
MEASURE = """async png => {
  const bytes = Uint8Array.from(atob(png), letter => letter.charCodeAt(0))
  const picture = await createImageBitmap(new Blob([bytes]))
  const canvas = new OffscreenCanvas(picture.width, picture.height).getContext("2d")
  canvas.drawImage(picture, 0, 0)

  const linear = byte => byte <= 10 ? byte / 3294.6 : ((byte / 255 + 0.055) / 1.055) ** 2.4
  function contrast(box) {
    const edges = [box.x, box.y, box.width, box.height].map(it => it * devicePixelRatio)
    const { data } = canvas.getImageData(...edges)
    const counts = new Map()
    for (let at = 0; at < data.length; at += 4) {
      const [red, green, blue] = [0, 1, 2].map(part => linear(data[at + part]))
      const light = 0.2126 * red + 0.7152 * green + 0.0722 * blue + 0.05
      counts.set(light, (counts.get(light) ?? 0) + 1)
    }
    const [behind] = [...counts].reduce((one, other) => other[1] > one[1] ? other : one)
    return Math.max(...[...counts.keys()].map(it => Math.max(it / behind, behind / it)))
  }

  function boxes(node) {
    if (node.nodeName == "svg") return [node.getBoundingClientRect()]
    if (node.nodeName != "#text") return [...node.childNodes].flatMap(boxes)
    const words = new Range()
    words.selectNode(node)
    return [...words.getClientRects()].filter(box => box.width > 1)
  }

  return [...document.querySelectorAll("button:enabled, a.button, a.name")].map(control =>
    [control.ariaLabel ?? control.innerText, Math.min(...boxes(control).map(contrast))])
}"""


def labeled(label):
    return f"document.querySelector('[aria-label=\"{label}\"]')"


class Tab:
    """Chromium's one tab, driven through the pipes that it takes as descriptors 3 and 4."""

    def __init__(self, profile):
        chromium = os.environ.get("CHROME") or os.environ.get("CHROME_PATH") or "chromium"
        if not shutil.which(chromium):
            sys.exit("This needs Chromium, on the PATH or in CHROME_PATH.")
        self.process = subprocess.Popen(
            ["sh", "-c", 'exec "$@" 3<&0 4>&1 >/dev/null 2>&1', "sh", chromium, "--headless",
             "--no-sandbox", "--remote-debugging-pipe", f"--user-data-dir={profile}"],
            stdin=subprocess.PIPE, stdout=subprocess.PIPE)
        self.unread, self.session = b"", {}
        target = self.call("Target.createTarget", url="about:blank")
        self.session = self.call("Target.attachToTarget", flatten=True, **target)

    def call(self, method, **params):
        request = {"id": 1, "method": method, "params": params, **self.session}
        self.process.stdin.write(json.dumps(request).encode() + b"\0")
        self.process.stdin.flush()
        while True:
            while b"\0" not in self.unread:
                self.unread += self.process.stdout.read1() or sys.exit("Chromium has gone.")
            message, self.unread = self.unread.split(b"\0", 1)
            reply = json.loads(message)
            if "id" in reply:
                assert "error" not in reply, reply
                return reply["result"]

    def run(self, code):
        reply = self.call("Runtime.evaluate", expression=code, awaitPromise=True, returnByValue=True)
        assert "exceptionDetails" not in reply, reply
        return reply["result"].get("value")

    def wait_until(self, condition):
        deadline = time.monotonic() + 60
        while not self.run(f"Boolean({condition})"):
            assert time.monotonic() < deadline, f"never true: {condition}"
            time.sleep(0.05)

    def visit(self, address):
        self.call("Page.navigate", url=address)
        self.wait_until(f"location.href == {json.dumps(address)} && document.querySelector('h1')")

    def point_at(self, label):
        box = self.run(f"{labeled(label)}.getBoundingClientRect().toJSON()") if label else None
        x, y = (box["x"] + 4, box["y"] + box["height"] / 2) if box else (0, 0)
        self.call("Input.dispatchMouseEvent", type="mouseMoved", x=x, y=y)

    def press(self, label):
        button = labeled(label)
        before = self.run(f"{button}.ariaPressed")
        self.run(f"{button}.click()")
        self.wait_until(f"{button}.ariaPressed != '{before}'")

    def contrasts(self):
        png = self.call("Page.captureScreenshot")["data"]
        return self.run(f"({MEASURE})('{png}')")

    def close(self):
        self.process.stdin.close()
        self.process.wait()


def faults(tab, site):
    tab.call("Emulation.setDeviceMetricsOverride", width=1280, height=1600, deviceScaleFactor=1,
             mobile=False)
    for scheme in ["light", "dark"]:
        tab.call("Emulation.setEmulatedMedia", features=[
            {"name": "forced-colors", "value": "active"},
            {"name": "prefers-color-scheme", "value": scheme},
            {"name": "prefers-reduced-motion", "value": "reduce"},
        ])
        for query in SCREENS:
            tab.visit(f"{site}/?{query}")
            for sound in ["on", "off"]:
                for is_pointed_at in [False, True]:
                    tab.point_at("Sound" if is_pointed_at else None)
                    seen = dict(tab.contrasts())
                    least = {"Sound": max(LEAST_CONTRAST, 0.9 * seen["How to play"])}
                    for name, contrast in seen.items():
                        if contrast < least.get(name, LEAST_CONTRAST):
                            yield f"{scheme}, ?{query}, sound {sound}: {name} has {contrast:.2f} to 1"
                tab.press("Sound")
                if "numbers" in query:
                    tab.press("Pencil")


class QuietFiles(http.server.SimpleHTTPRequestHandler):
    def log_message(self, *_):
        pass


def main():
    files = functools.partial(QuietFiles, directory=os.environ["SITE"])
    server = http.server.ThreadingHTTPServer(("127.0.0.1", 0), files)
    threading.Thread(target=server.serve_forever, daemon=True).start()
    with tempfile.TemporaryDirectory(ignore_cleanup_errors=True) as profile:
        tab = Tab(profile)
        try:
            found = list(faults(tab, f"http://127.0.0.1:{server.server_port}"))
        finally:
            tab.close()
    sys.exit("\n".join(found) or None)


if __name__ == "__main__":
    main()
