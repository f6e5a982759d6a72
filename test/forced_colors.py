#!/usr/bin/env python3
"""Checks that the built page can be read in dark and light forced colors.

A page test can't turn those on or look at what's painted, so this drives Chromium itself.
"""
import functools, http.server, itertools, json, os, shutil, subprocess, sys, tempfile, threading, time

# The least contrast that WCAG allows.
LEAST_FOR_TEXT, LEAST_FOR_PICTURES = 4.5, 3

# Gives the text of everything that matches, and the contrast between the lightest and the darkest
# pixel that a picture of the window has there.
MEASURE = """async (picture, selector) => {
  const bytes = Uint8Array.from(atob(picture), c => c.charCodeAt(0));
  const bitmap = await createImageBitmap(new Blob([bytes]));
  const pen = new OffscreenCanvas(bitmap.width, bitmap.height).getContext("2d");
  pen.drawImage(bitmap, 0, 0);
  const linear = c => c <= 10 ? c / 3294.6 : ((c / 255 + 0.055) / 1.055) ** 2.4;
  const contrast = box => {
    const [x, y, w, h] = [box.x, box.y, box.width, box.height].map(n => n * devicePixelRatio);
    const { data } = pen.getImageData(x, y, w, h);
    let least = 1, most = 0;
    for (let i = 0; i < data.length; i += 4) {
      const light = 0.2126 * linear(data[i]) + 0.7152 * linear(data[i + 1]) + 0.0722 * linear(data[i + 2]);
      [least, most] = [Math.min(least, light), Math.max(most, light)];
    }
    return (most + 0.05) / (least + 0.05);
  };

  const found = [];
  for (const element of document.querySelectorAll(selector)) {
    if (element.matches("svg")) {
      found.push([`the picture in “${element.parentNode.textContent}”`, element.getBoundingClientRect()]);
    }
    for (const node of element.childNodes) {
      if (node.nodeType != Node.TEXT_NODE || !/\\w/.test(node.data)) continue;
      const range = new Range();
      range.selectNode(node);
      found.push([node.data, range.getBoundingClientRect()]);
    }
  }
  return found.filter(([, box]) => box.width > 0).map(([name, box]) => [name, contrast(box)]);
}"""


class Tab:
    """A tab of a new Chromium, which reads commands from file 3 and answers on file 4."""

    def __init__(self, chromium, profile):
        self.process = subprocess.Popen(
            ["sh", "-c", 'exec "$@" 3<&0 4>&1 >/dev/null 2>&1', "sh", chromium, "--headless",
             "--no-sandbox", "--remote-debugging-pipe", f"--user-data-dir={profile}"],
            stdin=subprocess.PIPE, stdout=subprocess.PIPE)
        self.unread, self.session = b"", {}
        target = self.call("Target.createTarget", url="about:blank")
        self.session = self.call("Target.attachToTarget", flatten=True, **target)

    def next_message(self):
        while b"\0" not in self.unread:
            self.unread += self.process.stdout.read1() or sys.exit("Chromium has stopped.")
        text, self.unread = self.unread.split(b"\0", 1)
        return json.loads(text)

    def call(self, method, **params):
        command = {"id": 1, "method": method, "params": params, **self.session}
        self.process.stdin.write(json.dumps(command).encode() + b"\0")
        self.process.stdin.flush()
        while "id" not in (answer := self.next_message()):
            pass
        assert "result" in answer and "exceptionDetails" not in answer["result"], answer
        return answer["result"]

    def run(self, function, *arguments):
        code = f"({function})(...{json.dumps(arguments)})"
        answer = self.call("Runtime.evaluate", expression=code, awaitPromise=True, returnByValue=True)
        return answer["result"].get("value")

    def wait_to_see(self, selector):
        for _ in range(600):
            if self.run("selector => document.querySelector(selector) != null", selector):
                return
            time.sleep(0.1)
        sys.exit(f"Nothing matches {selector}.")

    def visit(self, address):
        self.call("Page.navigate", url=address)
        self.wait_to_see("aside")

    def press_enter(self, selector, text=""):
        self.wait_to_see(selector)
        self.run("selector => document.querySelector(selector).focus()", selector)
        self.call("Input.insertText", text=text)
        self.call("Input.dispatchKeyEvent", type="keyDown", key="Enter", text="\r", windowsVirtualKeyCode=13)
        self.call("Input.dispatchKeyEvent", type="keyUp", key="Enter", windowsVirtualKeyCode=13)
        self.run("async () => { for (const _ of [1, 2]) await new Promise(requestAnimationFrame) }")

    def pick(self, place):
        self.press_enter(f"#pool-{place}")

    def walk(self, place, word):
        self.pick(place)
        self.press_enter("#word", word)

    def contrasts(self, selector):
        return self.run(MEASURE, self.call("Page.captureScreenshot")["data"], selector)

    def close(self):
        self.process.stdin.close()
        self.process.wait()


def expect_readable(tab, *names, within="header *, aside *"):
    """Every text and icon has to stand out, and `names` have to be among them."""
    found = tab.contrasts(within)
    assert set(names) <= {name for name, _ in found}, f"{names} aren't all in {found}"
    faint = [
        f"{name}: {contrast:.1f}" for name, contrast in found
        if contrast < (LEAST_FOR_PICTURES if name.startswith("the picture") else LEAST_FOR_TEXT)
    ]
    assert not faint, f"These have too little contrast: {faint}"


def play(tab, is_phone):
    """Goes through each thing that the panel can show, and both dialogs."""
    expect_readable(tab, "Where next?")
    tab.pick(2)
    pictures = [] if is_phone else ["the picture in “Trees”", "the picture in “Dogs”"]
    expect_readable(tab, "Trees", "Dogs", *pictures)
    tab.walk(1, "trunk")
    tab.pick(3)
    tab.press_enter("#word", "oak")
    tab.press_enter("#guess", "oak")
    expect_readable(tab, "Luggage", "platoon, sergeant, grenade")
    tab.pick(6)
    expect_readable(tab, "silo, harvest, tractor")
    tab.walk(4, "hold")
    tab.pick(7)
    expect_readable(tab, "Walk anyway")
    tab.walk(6, "yard")
    tab.walk(8, "fork")
    expect_readable(tab, "A new best!")

    tab.press_enter("#atlas + button")
    expect_readable(tab, "TRUNK", within="dialog *")
    tab.press_enter("dialog button")

    # A star that isn't earned and a disabled arrow are meant to be faint.
    tab.press_enter("#atlas")
    expect_readable(tab, "Choose a land", within="dialog :not(svg)")


def main():
    chromium = os.environ.get("CHROME") or os.environ.get("CHROME_PATH") or shutil.which("chromium")
    if not chromium:
        with open(os.environ["SKIP_FILE"], "w") as reason:
            return reason.write("Chromium wasn't found.")

    files = functools.partial(http.server.SimpleHTTPRequestHandler, directory=os.environ["SITE"])
    http.server.SimpleHTTPRequestHandler.log_message = lambda *_: None
    server = http.server.ThreadingHTTPServer(("127.0.0.1", 0), files)
    threading.Thread(target=server.serve_forever, daemon=True).start()

    for scheme, width in itertools.product(["dark", "light"], [1280, 390]):
        print(f"With {scheme} forced colors, {width} wide:", flush=True)
        with tempfile.TemporaryDirectory(ignore_cleanup_errors=True) as profile:
            tab = Tab(chromium, profile)
            try:
                tab.call("Emulation.setDeviceMetricsOverride", width=width, height=1800, deviceScaleFactor=2, mobile=False)
                media = {"forced-colors": "active", "prefers-color-scheme": scheme, "prefers-reduced-motion": "reduce"}
                tab.call("Emulation.setEmulatedMedia", features=[{"name": name, "value": media[name]} for name in media])
                tab.visit(f"http://127.0.0.1:{server.server_port}/")
                play(tab, is_phone=width == 390)
            finally:
                tab.close()


if __name__ == "__main__":
    main()
