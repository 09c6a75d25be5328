#!/usr/bin/env python3
"""Checks that all the page's text can be read, in light and dark mode.

It's a script because a page test can't see a style's colors.
"""
import http.server, os, queue, shutil, subprocess, sys, tempfile, threading

# This opens the page in a frame, with the storage full so that a save brings up Stet's own notice.
PROBE = b"""<!doctype html><body><script type="module">
const pen = new OffscreenCanvas(1, 1).getContext("2d", { willReadFrequently: true });

// How bright it is where these colors are painted over each other.
function brightness(colors) {
  for (const color of ["white", ...colors]) { pen.fillStyle = color; pen.fillRect(0, 0, 1, 1); }
  const [r, g, b] = [...pen.getImageData(0, 0, 1, 1).data].map(part => (part / 255) ** 2.2);
  return 0.2126 * r + 0.7152 * g + 0.0722 * b + 0.05;
}

function contrast(element) {
  const behind = [];
  for (let it = element; it; it = it.parentElement) behind.unshift(getComputedStyle(it).backgroundColor);
  const ratio = brightness([...behind, getComputedStyle(element).color]) / brightness(behind);
  return Math.max(ratio, 1 / ratio);
}

for (let size = 1 << 22; size >= 1; size >>= 1) {
  try { for (;;) localStorage.setItem(localStorage.length, "x".repeat(size)); } catch {}
}

const faults = [];
for (const mode of ["light", "dark"]) {
  const frame = Object.assign(document.createElement("iframe"), { src: "/", width: 1280, height: 800 });
  frame.style.colorScheme = mode;
  document.body.replaceChildren(frame);

  // Leaning him back wins a dare, which brings up a toast and fails to be saved.
  const find = selector => frame.contentDocument.querySelector(selector);
  while (!find(".toast") || !find("#notices button")) {
    const bow = find("input[type=range]");
    if (bow) bow.value = -100;
    bow?.dispatchEvent(new Event("input", { bubbles: true }));
    await new Promise(go => setTimeout(go, 100));
  }

  // A replay that's paused at a snap has its sign, its caption and its controls.
  while (!find(".replay p")?.textContent) {
    const next = [...frame.contentDocument.querySelectorAll("button")].find(it => it.textContent == "Next snap");
    (next ?? find("#replay-latest")).click();
    await new Promise(go => setTimeout(go, 100));
  }

  for (const animation of frame.contentDocument.getAnimations()) animation.cancel();

  for (const element of frame.contentDocument.querySelectorAll("body :not(script, .sr-only)")) {
    const hasText = [...element.childNodes].some(node => node.nodeType == Node.TEXT_NODE && node.data.trim());
    if (hasText && contrast(element) < 4.5) {
      faults.push(`In ${mode} mode, "${element.textContent}" has a contrast of ${contrast(element).toFixed(1)}.`);
    }
  }
}

fetch("/", { method: "POST", body: faults.join("\\n") });
</script>"""

reports = queue.Queue()


class Handler(http.server.SimpleHTTPRequestHandler):
    def __init__(self, *arguments):
        super().__init__(*arguments, directory=os.environ["SITE"])

    def do_GET(self):
        if self.path != "/probe":
            return super().do_GET()
        self.send_response(200)
        self.send_header("Content-Type", "text/html")
        self.end_headers()
        self.wfile.write(PROBE)

    def do_POST(self):
        reports.put(self.rfile.read(int(self.headers["Content-Length"])).decode())

    def log_message(self, *_):
        pass


chromium = os.environ.get("CHROME_PATH") or shutil.which("chromium")
if not chromium:
    open(os.environ["SKIP_FILE"], "w").write("It needs Chromium.")
    sys.exit()

server = http.server.ThreadingHTTPServer(("127.0.0.1", 0), Handler)
threading.Thread(target=server.serve_forever, daemon=True).start()
with tempfile.TemporaryDirectory(ignore_cleanup_errors=True) as profile:
    address = f"http://127.0.0.1:{server.server_port}/probe"
    flags = ["--headless", "--no-sandbox", "--remote-debugging-port=0", f"--user-data-dir={profile}"]
    browser = subprocess.Popen([chromium, *flags, address], stderr=subprocess.DEVNULL)
    try:
        faults = reports.get(timeout=120)
    finally:
        browser.terminate()
        browser.wait()

sys.exit(faults or 0)
