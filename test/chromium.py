"""What the scripts share: the built site, served on this machine and open in Chromium."""
import contextlib, functools, http.server, json, os, shutil, subprocess, sys, tempfile, threading, time

# These run in the page, and are there after every visit.
CONTROLS = """
all = selector => [...document.querySelectorAll(selector)];
press = name => all("button").find(it => (it.ariaLabel ?? it.textContent) == name).click();

setBow = bow => {
  all("input[type=range]")[0].value = bow;
  all("input[type=range]")[0].dispatchEvent(new Event("input", { bubbles: true }));
};
"""


class Page:
    """A tab of 1280 by 800, driven over a pipe by Chromium's DevTools protocol."""

    def __init__(self, process, address, helpers):
        self.process, self.address, self.helpers = process, address, helpers
        self.unread, self.session = b"", {}
        tab = self.call("Target.createTarget", url="about:blank")
        self.session = self.call("Target.attachToTarget", flatten=True, **tab)
        self.call("Emulation.setDeviceMetricsOverride", width=1280, height=800, deviceScaleFactor=1, mobile=False)

    def call(self, method, **params):
        self.process.stdin.write(json.dumps({"id": 1, "method": method, "params": params, **self.session}).encode() + b"\0")
        self.process.stdin.flush()
        while True:
            while b"\0" not in self.unread:
                self.unread += self.process.stdout.read1() or sys.exit("Chromium stopped.")
            message, self.unread = self.unread.split(b"\0", 1)
            if "id" in (reply := json.loads(message)):
                return reply["result"]

    def run(self, code):
        reply = self.call("Runtime.evaluate", expression=code, awaitPromise=True, returnByValue=True)
        assert "exceptionDetails" not in reply, reply
        return reply["result"].get("value")

    def wait_until(self, condition):
        deadline = time.monotonic() + 60
        while not self.run(condition):
            assert time.monotonic() < deadline, f"It never came true that {condition}"
            time.sleep(0.1)

    def visit(self):
        """Loads the site afresh."""
        self.call("Page.navigate", url=self.address)

        # The page that's being left has the controls already, and the new one doesn't.
        self.wait_until("!window.press && document.querySelector('.gauge') != null")
        self.run(CONTROLS + self.helpers)

    def set_media(self, features):
        """Sets what media queries see, such as {"prefers-color-scheme": "dark"}, and resets the rest."""
        self.call("Emulation.setEmulatedMedia", features=[{"name": k, "value": v} for k, v in features.items()])

    def replay_to_first_snap(self):
        self.run("press('Replay')")
        self.wait_until("all('.replay').length == 1")
        self.run("press('Next snap')")
        self.wait_until("all('.replay p')[0].textContent != ''")


class QuietHandler(http.server.SimpleHTTPRequestHandler):
    def log_message(self, *_):
        pass


@contextlib.contextmanager
def open_site(helpers):
    """Gives a Page that has these JavaScript helpers too. With no Chromium, the script is skipped."""
    program = os.environ.get("CHROME_PATH") or shutil.which("chromium")
    if not program:
        with open(os.environ["SKIP_FILE"], "w") as reason:
            reason.write("It needs Chromium.")
        sys.exit()

    server = http.server.ThreadingHTTPServer(("127.0.0.1", 0), functools.partial(QuietHandler, directory=os.environ["SITE"]))
    threading.Thread(target=server.serve_forever, daemon=True).start()
    with tempfile.TemporaryDirectory(ignore_cleanup_errors=True) as profile:
        flags = ["--headless", "--no-sandbox", "--remote-debugging-pipe", f"--user-data-dir={profile}"]

        # Chromium reads its commands from file 3, and replies on file 4.
        command = ["sh", "-c", 'exec "$@" 3<&0 4>&1 >/dev/null 2>&1', "sh", program, *flags]
        process = subprocess.Popen(command, stdin=subprocess.PIPE, stdout=subprocess.PIPE)
        try:
            page = Page(process, f"http://127.0.0.1:{server.server_port}/", helpers)
            page.visit()
            yield page
        finally:
            process.terminate()
            process.wait()
