"""Drives the built site in Chromium, for what a page test can't do: fill the real storage, have
tabs really run side by side, or press a key thousands of times."""
import contextlib
import functools
import http.server
import json
import os
import shutil
import signal
import subprocess
import tempfile
import threading
import time

PATIENCE_SECONDS = 30

# These are in every page, for the scripts' expressions to use.
HELPERS = """
window.all = selector => [...document.querySelectorAll(selector)];
window.words = element => element.textContent.replace(/\\s+/g, ' ').trim();
window.texts = selector => all(selector).map(words);
window.button = name => all('button').findLast(
  each => (each.ariaLabel ?? words(each.querySelector('strong') ?? each)) === name);
window.piece = name => all('.piece').find(each => each.ariaLabel === name);
"""


class QuietFiles(http.server.SimpleHTTPRequestHandler):
    def log_message(self, *_):
        pass


@contextlib.contextmanager
def open_browser():
    files = functools.partial(QuietFiles, directory=os.environ["SITE"])
    server = http.server.ThreadingHTTPServer(("127.0.0.1", 0), files)
    threading.Thread(target=server.serve_forever, daemon=True).start()
    program = os.environ.get("CHROME_PATH") or shutil.which("chromium")
    with tempfile.TemporaryDirectory(ignore_cleanup_errors=True) as profile:
        # Chromium takes its commands on descriptor 3, and answers on 4.
        process = subprocess.Popen(
            ["sh", "-c", 'exec "$@" 3<&0 4>&1 >/dev/null 2>&1', "sh", program, "--headless",
             "--no-sandbox", "--remote-debugging-pipe", f"--user-data-dir={profile}"],
            stdin=subprocess.PIPE, stdout=subprocess.PIPE, start_new_session=True)
        try:
            yield Browser(process, f"http://127.0.0.1:{server.server_port}")
        finally:
            os.killpg(process.pid, signal.SIGKILL)
            process.wait()


class Browser:
    def __init__(self, process, origin):
        self.process, self.origin = process, origin
        self.last_id, self.unread = 0, b""

    def send(self, method, session=None, **params):
        self.last_id += 1
        message = {"id": self.last_id, "method": method, "params": params}
        if session:
            message["sessionId"] = session
        self.process.stdin.write(json.dumps(message).encode() + b"\0")
        self.process.stdin.flush()
        while True:
            while b"\0" not in self.unread:
                more = self.process.stdout.read1()
                assert more, "Chromium has stopped"
                self.unread += more
            text, self.unread = self.unread.split(b"\0", 1)
            reply = json.loads(text)
            if reply.get("id") == self.last_id:
                assert "error" not in reply, reply
                return reply["result"]

    def new_tabs(self, count, saved=None):
        """Tabs that share a storage of their own, which starts with the JSON in `saved`."""
        context = self.send("Target.createBrowserContext")["browserContextId"]
        tabs = [Tab(self, context) for _ in range(count)]
        tabs[0].visit("/icon.svg", ready="document.documentElement.tagName === 'svg'")
        for key, value in (saved or {}).items():
            tabs[0].run(f"localStorage.setItem({json.dumps(key)}, {json.dumps(json.dumps(value))})")
        for tab in tabs:
            tab.visit("/")
        return tabs


class Tab:
    def __init__(self, browser, context):
        self.browser, self.context = browser, context
        target = browser.send(
            "Target.createTarget", url="about:blank", browserContextId=context, newWindow=True)
        self.session = browser.send("Target.attachToTarget", flatten=True, **target)["sessionId"]
        self.send("Page.enable")
        self.send("Page.addScriptToEvaluateOnNewDocument", source=HELPERS)
        self.send("Emulation.setFocusEmulationEnabled", enabled=True)
        self.send("Emulation.setDeviceMetricsOverride",
                  width=1280, height=800, deviceScaleFactor=1, mobile=False)

    def send(self, method, **params):
        return self.browser.send(method, self.session, **params)

    def run(self, code):
        answer = self.send(
            "Runtime.evaluate", expression=code, awaitPromise=True, returnByValue=True)
        assert "exceptionDetails" not in answer, (code, answer)
        return answer["result"].get("value")

    def expect(self, code, wanted=True):
        """Waits until the expression has this value."""
        deadline = time.monotonic() + PATIENCE_SECONDS
        while (found := self.run(code)) != wanted:
            assert time.monotonic() < deadline, f"{code} gave {found!r}, and not {wanted!r}"
            time.sleep(0.02)

    def visit(self, address, ready="!!document.querySelector('.clipboard')"):
        self.send("Page.navigate", url=self.browser.origin + address)
        self.expect(ready)

    def click(self, *names):
        for name in map(json.dumps, names):
            self.expect(f"button({name})?.disabled", False)
            self.run(f"button({name}).click()")

    def press(self, item, key, count=1, shift=False, ctrl=False):
        """Picks the item, and presses the key there."""
        event = json.dumps({"key": key, "shiftKey": shift, "ctrlKey": ctrl, "bubbles": True})
        self.run(f"""(async () => {{
          piece({json.dumps(item)}).focus();
          for (let i = 0; i < {count}; i++) {{
            await scheduler.yield();
            piece({json.dumps(item)}).dispatchEvent(new KeyboardEvent('keydown', {event}));
          }}
        }})()""")

    def expect_place(self, item, x, y):
        self.expect(f"piece({json.dumps(item)})?.getAttribute('transform')",
                    f"translate({x} {y}) rotate(0)")
