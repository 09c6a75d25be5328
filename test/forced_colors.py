#!/usr/bin/env python3
"""Checks that the gauges and spools can be read in a high-contrast theme, light or dark.

It's a script because a page test can't force colors, or see any pixels but a canvas's.
"""
import functools, http.server, json, os, shutil, subprocess, sys, tempfile, threading, time

# These run in the page. `column` lists the colors down the middle of an element, in the latest picture.
HELPERS = """
all = selector => [...document.querySelectorAll(selector)];
press = name => all("button").find(it => (it.ariaLabel ?? it.textContent) == name).click();
bars = row => all(`.seams li:nth-child(${row}) .gauge > span`);
fills = row => bars(row).map(bar => parseInt(bar.firstElementChild.style.height));

setBow = bow => {
  all("input[type=range]")[0].value = bow;
  all("input[type=range]")[0].dispatchEvent(new Event("input", { bubbles: true }));
};

develop = async png => {
  const bitmap = await createImageBitmap(new Blob([Uint8Array.from(atob(png), it => it.charCodeAt())]));
  picture = new OffscreenCanvas(bitmap.width, bitmap.height).getContext("2d", { willReadFrequently: true });
  picture.drawImage(bitmap, 0, 0);
};

column = element => {
  const [box, style] = [element.getBoundingClientRect(), getComputedStyle(element)];
  const outline = style.outlineStyle == "none" ? 0 : parseInt(style.outlineWidth);
  const [top, bottom] = [Math.round(box.top) - outline, Math.round(box.bottom) + outline];
  return Array.from({ length: bottom - top }, (_, y) =>
    picture.getImageData(box.left + box.width / 2, top + y, 1, 1).data.join());
};

// Whatever has paint on it and no words, and so says all that it has to say by its colors.
wordless = () => all("main :not(button, input, canvas, svg, svg *)").filter(it => {
  const style = getComputedStyle(it);
  const isPainted = style.backgroundImage != "none" || style.backgroundColor != "rgba(0, 0, 0, 0)";
  return !it.textContent.trim() && (isPainted || style.outlineStyle != "none");
});
"""


class Browser:
    """Chromium, driven over a pipe by its DevTools protocol."""

    def __init__(self, chromium, profile):
        flags = ["--headless", "--no-sandbox", "--remote-debugging-pipe", f"--user-data-dir={profile}"]
        command = ["sh", "-c", 'exec "$@" 3<&0 4>&1 >/dev/null 2>&1', "sh", chromium, *flags]
        self.process = subprocess.Popen(command, stdin=subprocess.PIPE, stdout=subprocess.PIPE)
        self.unread, self.session = b"", {}
        tab = self.call("Target.createTarget", url="about:blank")
        self.session = self.call("Target.attachToTarget", flatten=True, **tab)
        self.call("Emulation.setDeviceMetricsOverride", width=1280, height=800, deviceScaleFactor=1, mobile=False)

    def call(self, method, **params):
        self.process.stdin.write(json.dumps({"id": 1, "method": method, "params": params, **self.session}).encode() + b"\0")
        self.process.stdin.flush()
        while True:
            while b"\0" not in self.unread:
                self.unread += self.process.stdout.read1() or sys.exit("Chromium stopped.")
            message, self.unread = self.unread.split(b"\0", 1)
            if "id" in (reply := json.loads(message)):
                return reply["result"]

    def run(self, code):
        reply = self.call("Runtime.evaluate", expression=code, awaitPromise=True, returnByValue=True)
        assert "exceptionDetails" not in reply, reply
        return reply["result"].get("value")

    def wait_until(self, condition):
        deadline = time.monotonic() + 60
        while not self.run(condition):
            assert time.monotonic() < deadline, f"It never came true that {condition}"
            time.sleep(0.1)

    def wait_until_settled(self):
        earlier = None
        while (gauges := self.run("all('.seams')[0].innerHTML")) != earlier:
            earlier = gauges
            self.run("(async () => { for (let i = 0; i < 30; i++) await new Promise(requestAnimationFrame) })()")

    def look(self, theme):
        """Takes a picture with "light" or "dark" colors forced, or with neither."""
        features = {"forced-colors": "active", "prefers-color-scheme": theme} if theme else {}
        self.call("Emulation.setEmulatedMedia", features=[{"name": k, "value": v} for k, v in features.items()])
        self.run(f"develop('{self.call('Page.captureScreenshot')['data']}')")


THEMES = ["light", "dark"]


def check_heights(page):
    page.run("setBow(60)")
    page.wait_until_settled()
    fills = page.run("fills(1)")
    assert (min(fills), max(fills)) == (41, 77), fills
    for theme in THEMES:
        page.look(theme)

        # A bar stands on a foot of the same color, which is two pixels high.
        seen = [100 * (it.count(it[-1]) - 2) / (len(it) - 2) for it in page.run("bars(1).map(column)")]
        if any(abs(a - b) > 5 for a, b in zip(seen, fills)):
            yield f"In the {theme} theme, the back's bars look {seen} percent full, and not {fills}."


def check_threads(page):
    page.run("press('New suit'); press('Resew sleeve')")
    page.wait_until_settled()
    for theme in THEMES:
        page.look(theme)

        # The seat is loose, the back is tight and the sleeve is elastic, which is the spools' order.
        feet = page.run("[4, 1, 2].map(row => column(bars(row)[0]).at(-1))")
        matches = [[foot in spool for foot in feet] for spool in page.run("all('.spool').map(column)")]
        if matches != [[i == j for j in range(3)] for i in range(3)]:
            yield f"In the {theme} theme, the threads {feet} don't each match just their own spool."


def check_all_that_is_wordless(page):
    page.run("setBow(70)")
    page.wait_until("all('.broken').length >= 2")
    page.run("press('Replay')")
    page.wait_until("all('.replay').length == 1")
    page.run("press('Next snap')")
    page.wait_until("['.full', '.broken', '.marked'].every(it => all(it).length > 0)")
    page.look(None)
    plain = page.run("(painted = wordless()).map(column)")
    names = page.run("painted.map(it => it.cloneNode().outerHTML)")
    for theme in THEMES:
        page.look(theme)
        changed = [name for name, a, b in zip(names, plain, page.run("painted.map(column)")) if a != b]
        if changed:
            yield f"The {theme} theme changes {len(changed)} of {len(names)} things that have no words, such as {changed[0]}"


class Handler(http.server.SimpleHTTPRequestHandler):
    def log_message(self, *_):
        pass


chromium = os.environ.get("CHROME_PATH") or shutil.which("chromium")
if not chromium:
    open(os.environ["SKIP_FILE"], "w").write("It needs Chromium.")
    sys.exit()

server = http.server.ThreadingHTTPServer(("127.0.0.1", 0), functools.partial(Handler, directory=os.environ["SITE"]))
threading.Thread(target=server.serve_forever, daemon=True).start()
with tempfile.TemporaryDirectory(ignore_cleanup_errors=True) as profile:
    page = Browser(chromium, profile)
    try:
        page.call("Page.navigate", url=f"http://127.0.0.1:{server.server_port}/")
        page.wait_until("document.querySelector('.gauge') != null")
        page.run(HELPERS)
        faults = [*check_heights(page), *check_threads(page), *check_all_that_is_wordless(page)]
    finally:
        page.process.terminate()
        page.process.wait()

sys.exit("\n".join(faults) or 0)
