#!/usr/bin/env python3
"""Looks at the built page's pixels with forced colors on, which a page test can't turn on."""
import contextlib
import functools
import http.server
import json
import os
import signal
import subprocess
import sys
import tempfile
import threading
import time

# Counts the pixels of each color in each box of a screenshot.
COUNT_COLORS = """async (png, boxes) => {
  const picture = await createImageBitmap(new Blob([Uint8Array.from(atob(png), c => c.charCodeAt(0))]))
  const pen = new OffscreenCanvas(picture.width, picture.height).getContext("2d")
  pen.drawImage(picture, 0, 0)
  return boxes.map(box => {
    const counts = {}, { data } = pen.getImageData(box.x, box.y, box.width, box.height)
    for (let at = 0; at < data.length; at += 4) {
      const color = data.slice(at, at + 3).join()
      counts[color] = (counts[color] ?? 0) + 1
    }
    return counts
  })
}"""

PRESS = """async label => {
  const buttons = [...document.querySelectorAll("button, summary")]
  buttons.find(it => (it.ariaLabel ?? it.textContent.trim()) == label).click()
  for (const _ of [1, 2]) await new Promise(requestAnimationFrame)
  await Promise.allSettled(document.getAnimations().map(it => it.finished))
}"""

FIND = """selector => [...document.querySelectorAll(selector)].map(
  it => ({ name: it.textContent, ...it.getBoundingClientRect().toJSON() }))"""

# Each line of words and each button's icon that shows, in the dialog if there is one.
FIND_WORDS_AND_ICONS = """() => {
  const found = [], scope = document.querySelector("dialog[open]") ?? document.querySelector("main")
  for (const element of scope.querySelectorAll("*")) {
    if (!element.checkVisibility() || element.closest("select, .sr-only")) continue
    if (element.matches("button svg, button:empty:not(.dish)")) {
      const button = element.closest("button"), label = button.ariaLabel ?? button.textContent
      const { x, y, width, height } = element.getBoundingClientRect()
      found.push({ name: `the icon of ${label}`, x: x + width / 2 - 8, y: y + height / 2 - 8, width: 16, height: 16 })
    }
    if (element.getBoundingClientRect().width <= 1) continue
    for (const node of element.childNodes) {
      if (node.nodeType != Node.TEXT_NODE || !/\\w/.test(node.data)) continue
      const range = new Range()
      range.selectNode(node)
      for (const line of range.getClientRects()) found.push({ name: node.data, ...line.toJSON() })
    }
  }
  return found.filter(it => it.width > 6)
}"""


class Tab:
    """Chromium's one tab, driven through its debugging pipe."""

    def __init__(self, chromium):
        self.chromium, self.unread, self.count, self.session = chromium, b"", 0, {}
        target = self.call("Target.createTarget", url="about:blank")
        self.session = self.call("Target.attachToTarget", flatten=True, **target)

    def call(self, method, **params):
        self.count += 1
        request = {"id": self.count, "method": method, "params": params, **self.session}
        self.chromium.stdin.write(json.dumps(request).encode() + b"\0")
        self.chromium.stdin.flush()
        while True:
            while b"\0" not in self.unread:
                self.unread += self.chromium.stdout.read1() or sys.exit("Chromium has stopped")
            message, self.unread = self.unread.split(b"\0", 1)
            reply = json.loads(message)
            if reply.get("id") == self.count:
                return reply["result"] if "result" in reply else sys.exit(f"{method}: {reply}")

    def run(self, function, *arguments):
        expression = f"({function})(...{json.dumps(arguments)})"
        reply = self.call("Runtime.evaluate", expression=expression, awaitPromise=True, returnByValue=True)
        assert "exceptionDetails" not in reply, (arguments[:1], reply)
        return reply["result"].get("value")

    def start(self, address, theme):
        """Opens everyone's first dinner, in a window so tall that nothing has to scroll."""
        media = {"forced-colors": "active", "prefers-color-scheme": theme, "prefers-reduced-motion": "reduce"}
        self.call("Emulation.setEmulatedMedia", features=[{"name": k, "value": v} for k, v in media.items()])
        self.call("Emulation.setDeviceMetricsOverride", width=1500, height=1200, deviceScaleFactor=1, mobile=False)
        self.call("Page.navigate", url=address)
        while not self.run(FIND, "dialog[open]"):
            time.sleep(0.1)

    def press(self, *labels):
        for label in labels:
            self.run(PRESS, label)

    def colors_in(self, boxes):
        return self.run(COUNT_COLORS, self.call("Page.captureScreenshot")["data"], boxes)


@contextlib.contextmanager
def new_tab():
    program = os.environ.get("CHROME") or os.environ.get("CHROME_PATH") or "chromium"
    with tempfile.TemporaryDirectory(ignore_cleanup_errors=True) as profile:
        # Chromium looks for its pipe at descriptors 3 and 4.
        command = ["sh", "-c", 'exec "$@" 3<&0 4>&1 </dev/null >/dev/null 2>&1', "sh", program]
        flags = ["--headless", "--no-sandbox", "--remote-debugging-pipe", "--disable-lcd-text"]
        pipes = {"stdin": subprocess.PIPE, "stdout": subprocess.PIPE}
        with subprocess.Popen(command + flags + [f"--user-data-dir={profile}"], **pipes) as chromium:
            try:
                yield Tab(chromium)
            finally:
                chromium.terminate()


def contrast(colors):
    """WCAG's ratio between the lightest and the darkest."""

    def luminance(color):
        shares = [int(part) / 255 for part in color.split(",")]
        linear = [it / 12.92 if it <= 0.04045 else ((it + 0.055) / 1.055) ** 2.4 for it in shares]
        return 0.2126 * linear[0] + 0.7152 * linear[1] + 0.0722 * linear[2]

    levels = [luminance(color) for color in colors]
    return (max(levels) + 0.05) / (min(levels) + 0.05)


def unreadable(tab, boxes, least_contrast):
    # A border around the words mustn't pass for them.
    insides = [dict(x=it["x"] + 2, y=it["y"] + 2, width=it["width"] - 4, height=it["height"] - 4) for it in boxes]
    for box, colors in zip(boxes, tab.colors_in(insides)):
        if contrast(colors) < least_contrast:
            yield f"{box['name']} can't be read"


def marked_cards(tab):
    """The cards that have plenty of a color that no other card has."""
    cards = tab.colors_in(tab.run(FIND, ".ship"))
    return [
        any(count > 1000 and sum(color in other for other in cards) == 1 for color, count in card.items())
        for card in cards
    ]


def faults_in_fleet(tab):
    tab.press("Take command", "Buy a ship · 500", "Cancel")
    for presses, marks in [([], [False, True]), (["Peppercorn"], [True, False])]:
        tab.press(*presses)
        names = tab.run(FIND, ".name")
        assert [it["name"] for it in names] == ["Peppercorn", "Caraway"]
        yield from unreadable(tab, names, 4.5)
        if marked_cards(tab) != marks:
            yield f"{names[marks.index(True)]['name']}'s card isn't the one that's marked"


def faults_in_every_panel(tab):
    screens = [
        ["Cargo orders and earnings", "Keys"],
        ["Take command"],
        ["Buy a ship · 500", "Butterwick", "Breadford", "Sugar Bowl"],
        ["Orders at Breadford"],
        ["Set sail", "Pause"],
        ["Cargo orders"],
        ["Cancel", "Trades"],
        ["Warehouses"],
        ["Menu"],
        ["Log"],
    ]
    for presses in screens:
        tab.press(*presses)
        boxes = tab.run(FIND_WORDS_AND_ICONS)
        assert len(boxes) > 10

        # This much is enough for a button that's dimmed.
        yield from unreadable(tab, boxes, 3)


class QuietHandler(http.server.SimpleHTTPRequestHandler):
    def log_message(self, *_):
        pass


def main():
    signal.signal(signal.SIGALRM, lambda *_: sys.exit("it took too long"))
    signal.alarm(300)
    handler = functools.partial(QuietHandler, directory=os.environ["SITE"])
    server = http.server.ThreadingHTTPServer(("127.0.0.1", 0), handler)
    threading.Thread(target=server.serve_forever, daemon=True).start()
    faults = set()
    for theme in ["dark", "light"]:
        for find_faults in [faults_in_fleet, faults_in_every_panel]:
            with new_tab() as tab:
                tab.start(f"http://127.0.0.1:{server.server_port}/", theme)
                faults |= {f"In a {theme} theme, {fault}." for fault in find_faults(tab)}

    sys.exit("\n".join(sorted(faults)) or 0)


main()
