"""Drives the built site in Chromium, for what a page test can't do, such as staying zoomed in."""
import contextlib
import fcntl
import functools
import http.server
import json
import os
import shutil
import subprocess
import sys
import tempfile
import threading
import time


class QuietHandler(http.server.SimpleHTTPRequestHandler):
    def log_message(self, *_):
        pass


@contextlib.contextmanager
def open_tab():
    program = os.environ.get("CHROME_PATH") or shutil.which("chromium")
    if not program:
        with open(os.environ["SKIP_FILE"], "w") as reason:
            reason.write("Chromium isn't installed.")
        sys.exit(0)

    handler = functools.partial(QuietHandler, directory=os.environ["SITE"])
    server = http.server.ThreadingHTTPServer(("127.0.0.1", 0), handler)
    threading.Thread(target=server.serve_forever, daemon=True).start()

    # Chromium reads commands from descriptor 3, and answers on 4.
    (its_input, commands), (answers, its_output) = os.pipe(), os.pipe()

    def connect():
        spares = [fcntl.fcntl(end, fcntl.F_DUPFD, 10) for end in (its_input, its_output)]
        os.dup2(spares[0], 3)
        os.dup2(spares[1], 4)

    with tempfile.TemporaryDirectory(ignore_cleanup_errors=True) as profile:
        browser = subprocess.Popen(
            [program, "--headless", "--no-sandbox", "--remote-debugging-pipe",
             "--disable-background-networking", f"--user-data-dir={profile}"],
            preexec_fn=connect, close_fds=False,
            stdout=subprocess.DEVNULL, stderr=subprocess.DEVNULL,
        )
        os.close(its_input)
        os.close(its_output)
        try:
            yield Tab(commands, answers, f"http://127.0.0.1:{server.server_port}")
        finally:
            browser.terminate()
            browser.wait()


class Tab:
    def __init__(self, commands, answers, origin):
        self.commands, self.answers, self.origin = commands, answers, origin
        self.unread, self.last_id, self.session, self.target = b"", 0, {}, None

    def send(self, method, **params):
        self.last_id += 1
        command = {"id": self.last_id, "method": method, "params": params, **self.session}
        os.write(self.commands, json.dumps(command).encode() + b"\0")
        while True:
            while b"\0" not in self.unread:
                more = os.read(self.answers, 1 << 20)
                assert more, "Chromium has gone"
                self.unread += more
            text, self.unread = self.unread.split(b"\0", 1)
            answer = json.loads(text)
            if answer.get("id") == self.last_id:
                assert "error" not in answer, answer
                return answer["result"]

    def run(self, script):
        answer = self.send("Runtime.evaluate", expression=script, returnByValue=True,
                           awaitPromise=True)
        assert "exceptionDetails" not in answer, (script, answer)
        return answer["result"].get("value")

    def settle(self):
        self.run("new Promise(done => requestAnimationFrame(() => requestAnimationFrame(done)))")

    def box(self, selector):
        return self.run(f"document.querySelector('{selector}').getBoundingClientRect().toJSON()")

    def middle(self, selector):
        found = self.box(selector)
        return found["x"] + found["width"] / 2, found["y"] + found["height"] / 2

    def new_game(self, width, height, is_phone=False):
        # A tab that's only reloaded stays zoomed in, so each game has a new one.
        self.session = {}
        if self.target:
            self.send("Target.closeTarget", **self.target)
        self.target = self.send("Target.createTarget", url="about:blank")
        self.session = self.send("Target.attachToTarget", flatten=True, **self.target)
        self.send("Storage.clearDataForOrigin", origin=self.origin, storageTypes="local_storage")
        self.send("Emulation.setDeviceMetricsOverride", width=width, height=height,
                  deviceScaleFactor=1, mobile=is_phone)
        self.send("Emulation.setTouchEmulationEnabled", enabled=is_phone, maxTouchPoints=5)
        self.send("Page.navigate", url=self.origin)
        deadline = time.monotonic() + 60
        while not self.run("!!document.querySelector('.board')"):
            assert time.monotonic() < deadline, "the page didn't load"
            time.sleep(0.05)
        self.settle()

    def click(self, *names):
        """Clicks each button whose label or text starts with one of these, wherever it is."""
        for name in names:
            self.run(f"""[...document.querySelectorAll('button, [role=button]')]
                .find(each => (each.ariaLabel ?? each.textContent).startsWith({json.dumps(name)}))
                .dispatchEvent(new MouseEvent('click', {{ bubbles: true }}))""")
            self.settle()

    def please_biscuit(self):
        self.click("Wooden hut at E1", "Hang elsewhere", "Glass tower at B1", "Glass tower at E1",
                   "Add a blanket", "Hang the cardboard box", "Peg at B3", "Wide tubes", "D1–D2",
                   "D1–E1", "Lights out", "Skip to morning")
