"""Serves the built site on the loopback address, and opens it in a headless Chromium."""
import functools
import http.server
import json
import os
import shutil
import subprocess
import tempfile
import threading


class QuietHandler(http.server.SimpleHTTPRequestHandler):
    def log_message(self, *_):
        pass


class Chromium:
    """Talks the DevTools protocol over a pair of pipes. Chromium quits when they're closed."""

    def __init__(self, site):
        program = os.getenv("CHROME") or os.getenv("CHROME_PATH") or shutil.which("chromium")
        if not program:
            raise RuntimeError("Chromium isn't on the PATH, or named by CHROME or CHROME_PATH")

        handler = functools.partial(QuietHandler, directory=site)
        self.server = http.server.ThreadingHTTPServer(("127.0.0.1", 0), handler)
        self.address = "http://%s:%d/" % self.server.server_address
        threading.Thread(target=self.server.serve_forever, daemon=True).start()

        self.profile = tempfile.TemporaryDirectory(ignore_cleanup_errors=True)
        flags = [
            "--headless",
            "--remote-debugging-pipe",
            "--disable-background-networking",
            f"--user-data-dir={self.profile.name}",
        ]

        # As in the page tests, only whoever runs this can turn the sandbox off.
        if os.environ.get("STET_NO_BROWSER_SANDBOX") == "1":
            flags.append("--no-sandbox")

        # Chromium reads commands from descriptor 3, and answers on 4.
        self.process = subprocess.Popen(
            ["sh", "-c", 'exec "$@" 3<&0 4>&1 </dev/null >/dev/null 2>&1', "sh", program, *flags],
            stdin=subprocess.PIPE,
            stdout=subprocess.PIPE,
        )
        self.last_id = 0
        self.unread = b""

    def call(self, method, session=None, **params):
        self.last_id += 1
        command = {"id": self.last_id, "method": method, "params": params}
        if session:
            command["sessionId"] = session
        self.process.stdin.write(json.dumps(command).encode() + b"\0")
        self.process.stdin.flush()

        message = self.next_message()
        while message.get("id") != self.last_id:
            message = self.next_message()
        if "error" in message:
            raise RuntimeError(f"{method}: {message['error']}")
        return message["result"]

    def next_message(self):
        while b"\0" not in self.unread:
            chunk = self.process.stdout.read1()
            if not chunk:
                raise RuntimeError("Chromium has stopped")
            self.unread += chunk
        message, self.unread = self.unread.split(b"\0", 1)
        return json.loads(message)

    def close(self):
        self.process.communicate(timeout=60)
        self.server.shutdown()
        self.server.server_close()
        self.profile.cleanup()


class Tab:
    """The page, with storage of its own. `script` runs before any of the page's code.

    It asks for reduced motion, so the clouds stay put until a test moves them.
    """

    def __init__(self, browser, script):
        self.browser = browser
        self.context = browser.call("Target.createBrowserContext")
        target = browser.call("Target.createTarget", url="about:blank", **self.context)
        self.session = browser.call("Target.attachToTarget", flatten=True, **target)["sessionId"]
        still = {"name": "prefers-reduced-motion", "value": "reduce"}
        self.call("Emulation.setEmulatedMedia", features=[still])
        self.call("Page.enable")
        self.call("Page.addScriptToEvaluateOnNewDocument", source=script)
        self.call("Page.navigate", url=browser.address)

    def call(self, method, **params):
        return self.browser.call(method, self.session, **params)

    def run(self, function, *arguments):
        """Calls a function in the page, and waits for its result."""
        outcome = self.call(
            "Runtime.evaluate",
            expression=f"{function}(...{json.dumps(arguments)})",
            awaitPromise=True,
            returnByValue=True,
        )
        if "exceptionDetails" in outcome:
            raise AssertionError(outcome["result"].get("description"))
        return outcome["result"].get("value")

    def close(self):
        self.browser.call("Target.disposeBrowserContext", **self.context)
