"""Serves the built site, and runs checks on it in Chromium."""
import contextlib, functools, http.server, json, os, pathlib, shutil, signal, subprocess, sys
import tempfile, threading

SECONDS_ALLOWED = 300
HELPERS = pathlib.Path(__file__).with_name("page.js")


class QuietHandler(http.server.SimpleHTTPRequestHandler):
    def log_message(self, *_):
        pass


def serve(folder):
    handler = functools.partial(QuietHandler, directory=folder)
    server = http.server.ThreadingHTTPServer(("127.0.0.1", 0), handler)
    threading.Thread(target=server.serve_forever, daemon=True).start()
    return f"http://127.0.0.1:{server.server_port}/"


def find_chromium():
    names = [os.environ.get("CHROME"), os.environ.get("CHROME_PATH"), "chromium", "google-chrome"]
    found = [name for name in names if name and shutil.which(name)]
    return found[0] if found else sys.exit("Chromium wasn't found. Set CHROME_PATH.")


class Chromium:
    def __init__(self, profile):
        flags = ["--headless", "--remote-debugging-pipe", "--disable-background-networking"]
        flags.append("--log-level=3")
        # Without this, Chromium ignores changes of address after 200 in ten seconds.
        flags.append("--disable-ipc-flooding-protection")
        # This is the same setting that Stet's own page tests go by.
        if os.environ.get("STET_NO_BROWSER_SANDBOX") == "1":
            flags.append("--no-sandbox")
        # Chromium reads its commands from descriptor 3, and answers on 4.
        command = ["sh", "-c", 'exec "$@" 3<&0 4>&1 </dev/null >&2', "sh", find_chromium()]
        self.process = subprocess.Popen(
            [*command, *flags, f"--user-data-dir={profile}"],
            stdin=subprocess.PIPE,
            stdout=subprocess.PIPE,
            start_new_session=True,
        )
        self.last_id = 0

    def close(self):
        os.killpg(self.process.pid, signal.SIGKILL)
        self.process.wait()

    def wait_for(self, is_wanted):
        while True:
            text = bytearray()
            while (byte := self.process.stdout.read(1)) != b"\0":
                text += byte or sys.exit("Chromium has quit.")
            if is_wanted(message := json.loads(text)):
                return message

    def call(self, tab, method, **params):
        self.last_id += 1
        command = {"id": self.last_id, "method": method, "params": params}
        if tab:
            command["sessionId"] = tab
        self.process.stdin.write(json.dumps(command).encode() + b"\0")
        self.process.stdin.flush()
        reply = self.wait_for(lambda message: message.get("id") == self.last_id)
        return reply["result"] if "result" in reply else sys.exit(f"{method}: {reply['error']}")

    def open_tab(self, address, first_script):
        context = self.call(None, "Target.createBrowserContext")
        target = self.call(None, "Target.createTarget", url="about:blank", **context)
        tab = self.call(None, "Target.attachToTarget", flatten=True, **target)["sessionId"]
        self.call(tab, "Page.enable")
        self.call(tab, "Page.addScriptToEvaluateOnNewDocument", source=first_script)
        self.call(tab, "Page.navigate", url=address)
        loaded = {"method": "Page.loadEventFired", "sessionId": tab}
        self.wait_for(lambda message: loaded.items() <= message.items())
        return tab

    def resize(self, tab, width, height):
        metrics = {"width": width, "height": height, "deviceScaleFactor": 1, "mobile": False}
        self.call(tab, "Emulation.setDeviceMetricsOverride", **metrics)

    def evaluate(self, tab, code):
        reply = self.call(
            tab, "Runtime.evaluate", expression=code, awaitPromise=True, returnByValue=True
        )
        if "exceptionDetails" in reply:
            sys.exit(reply["exceptionDetails"]["exception"]["description"])
        return reply["result"].get("value")


def run_checks(files, windows=((800, 600),)):
    """The files define `checks`. Each check gets a fresh tab, at each size of window."""
    signal.signal(signal.SIGALRM, lambda *_: sys.exit("Chromium took too long."))
    signal.alarm(SECONDS_ALLOWED)
    address = serve(os.environ["SITE"])
    script = "".join(file.read_text() for file in [HELPERS, *files])
    with tempfile.TemporaryDirectory(ignore_cleanup_errors=True) as profile:
        with contextlib.closing(Chromium(profile)) as browser:
            for title in browser.evaluate(browser.open_tab(address, script), "Object.keys(checks)"):
                for width, height in windows:
                    print(f"{title} ({width} by {height})", flush=True)
                    tab = browser.open_tab(address, script)
                    browser.resize(tab, width, height)
                    browser.evaluate(tab, f"checks[{json.dumps(title)}]()")
