"""Opens the built site in Chromium, and runs scripts in it by the DevTools protocol."""
import contextlib
import functools
import http.server
import json
import os
import shutil
import subprocess
import tempfile
import threading


class QuietHandler(http.server.SimpleHTTPRequestHandler):
    def log_message(self, *_):
        pass


class Tab:
    def __init__(self, process, origin, first_script):
        self.process, self.origin = process, origin
        self.unread, self.last_id, self.session = b"", 0, {}
        target = self.call("Target.createTarget", url="about:blank")
        self.session = self.call("Target.attachToTarget", flatten=True, **target)
        self.call("Page.enable")
        self.call("Page.addScriptToEvaluateOnNewDocument", source=first_script)

    def send(self, method, **params):
        self.last_id += 1
        message = {"id": self.last_id, "method": method, "params": params, **self.session}
        self.process.stdin.write(json.dumps(message).encode() + b"\0")
        self.process.stdin.flush()

    def receive(self, is_wanted):
        while True:
            pieces = [self.unread]
            while b"\0" not in pieces[-1]:
                pieces.append(self.process.stdout.read1())
                assert pieces[-1], "Chromium has stopped."
            text, self.unread = b"".join(pieces).split(b"\0", 1)
            message = json.loads(text)
            if is_wanted(message):
                return message

    def call(self, method, **params):
        self.send(method, **params)
        reply = self.receive(lambda message: message.get("id") == self.last_id)
        assert "error" not in reply, reply
        return reply["result"]

    def visit(self, address):
        self.send("Page.navigate", url=self.origin + address)
        self.receive(lambda message: message.get("method") == "Page.loadEventFired")

    def run(self, script):
        reply = self.call("Runtime.evaluate", expression=script, awaitPromise=True, returnByValue=True)
        assert "exceptionDetails" not in reply, reply
        return reply["result"].get("value")


@contextlib.contextmanager
def open_tab(site, first_script):
    """Gives a tab that runs `first_script` at the start of each page that it visits."""
    program = shutil.which("chromium") or shutil.which("google-chrome")
    assert program, "Chromium isn't on the PATH."
    handler = functools.partial(QuietHandler, directory=site)
    server = http.server.ThreadingHTTPServer(("127.0.0.1", 0), handler)
    threading.Thread(target=server.serve_forever, daemon=True).start()
    with tempfile.TemporaryDirectory(ignore_cleanup_errors=True) as profile:
        flags = ["--headless", "--remote-debugging-pipe", f"--user-data-dir={profile}"]
        flags.append("--host-resolver-rules=MAP * ~NOTFOUND, EXCLUDE 127.0.0.1")
        if os.environ.get("STET_NO_BROWSER_SANDBOX") == "1":
            flags.append("--no-sandbox")

        # Chromium reads its commands from descriptor 3, and answers on 4.
        command = ["sh", "-c", 'exec "$@" 3<&0 4>&1 >/dev/null 2>&1', "sh", program, *flags]
        with subprocess.Popen(command, stdin=subprocess.PIPE, stdout=subprocess.PIPE) as process:
            try:
                yield Tab(process, f"http://127.0.0.1:{server.server_port}", first_script)
            finally:
                process.terminate()
                server.shutdown()
