"""Drives the built site in a real Chromium, for what a page test can't do to it."""
import functools
import http.server
import json
import os
import shutil
import signal
import subprocess
import threading
import time

signal.signal(signal.SIGALRM, lambda *_: exit("The script took too long."))
signal.alarm(240)


class QuietHandler(http.server.SimpleHTTPRequestHandler):
    def log_message(self, *_):
        pass


def serve_site():
    handler = functools.partial(QuietHandler, directory=os.environ["SITE"])
    server = http.server.ThreadingHTTPServer(("127.0.0.1", 0), handler)
    threading.Thread(target=server.serve_forever, daemon=True).start()
    return f"http://127.0.0.1:{server.server_port}/"


class Browser:
    """One tab, in a browser that's killed without warning when its `with` block ends."""

    def __init__(self, profile):
        program = os.environ.get("CHROME_PATH") or shutil.which("chromium") or "google-chrome"
        flags = ["--headless", "--no-sandbox", "--remote-debugging-pipe", f"--user-data-dir={profile}"]

        # Chromium takes commands on descriptor 3, and answers on 4.
        self.process = subprocess.Popen(
            ["sh", "-c", 'exec "$@" 3<&0 4>&1 >/dev/null 2>&1', "sh", program, *flags],
            stdin=subprocess.PIPE,
            stdout=subprocess.PIPE,
            env={**os.environ, "TZ": "UTC"},
            start_new_session=True,
        )
        self.unread, self.session = b"", {}

    def __enter__(self):
        target = self.call("Target.createTarget", url="about:blank")
        self.session = self.call("Target.attachToTarget", flatten=True, **target)
        self.call("Page.enable")
        return self

    def __exit__(self, *_):
        os.killpg(self.process.pid, signal.SIGKILL)
        self.process.wait()

    def call(self, method, **params):
        command = {"id": 1, "method": method, "params": params, **self.session}
        self.process.stdin.write(json.dumps(command).encode() + b"\0")
        self.process.stdin.flush()
        while True:
            while b"\0" not in self.unread:
                self.unread += self.process.stdout.read1() or exit("Chromium has gone.")
            line, self.unread = self.unread.split(b"\0", 1)
            message = json.loads(line)
            if "id" in message:
                assert "error" not in message, message
                return message["result"]

    def run(self, script):
        answer = self.call("Runtime.evaluate", expression=script, awaitPromise=True, returnByValue=True)
        return answer["result"].get("value")

    def wait_for(self, script):
        for _ in range(200):
            if found := self.run(script):
                return found
            time.sleep(0.1)
        exit(f"This never came true: {script}\nThe page shows: {self.run('document.body.innerText')}")

    def focus(self, label):
        """Gives the focus to the button that begins with `label`, and returns where its middle is."""
        return self.wait_for(f"""(() => {{
            const button = [...document.querySelectorAll("button")]
                .find(it => it.textContent.trim().startsWith({json.dumps(label)}) && !it.disabled);
            if (!button || document.getAnimations().some(it => it.playState == "running")) return;
            button.focus();
            const box = button.getBoundingClientRect();
            return {{ x: box.x + box.width / 2, y: box.y + box.height / 2 }};
        }})()""")

    def click(self, label):
        middle = self.focus(label)
        for kind in ["mousePressed", "mouseReleased"]:
            self.call("Input.dispatchMouseEvent", type=kind, button="left", clickCount=1, **middle)

    def press_enter(self, label):
        self.focus(label)
        self.call("Input.dispatchKeyEvent", type="keyDown", key="Enter", text="\r", windowsVirtualKeyCode=13)
        self.call("Input.dispatchKeyEvent", type="keyUp", key="Enter", windowsVirtualKeyCode=13)
