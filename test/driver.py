"""Serves the built site and drives Chromium, for the scripts beside it. It has no checks of its own."""
import contextlib
import functools
import http.server
import json
import os
import shutil
import signal
import socket
import subprocess
import sys
import tempfile
import threading
import time

CHROMIUM = os.environ.get("CHROME_PATH") or shutil.which("chromium")

LINKS = {
    "A First Pinch": "#AfWaeuKvbimaLf4nnrWG6HXEWpFs.2",
    "What Is Left": "#BB8FhC5kjXrQG0_QrohFctqdw3Q.2",
    "The Masterpiece": "#D7ZOaglJXpv-BIb44IkB2lo7CMpq6Cfxhrwh-lrKUuM.2",
}


class Site(http.server.SimpleHTTPRequestHandler):
    def log_message(self, *_):
        pass


class Browser:
    """Speaks the DevTools protocol, whose messages each end in a zero byte."""

    def __init__(self, pipe):
        self.pipe, self.unread, self.last_id = pipe, b"", 0

    def send(self, method, session, params):
        self.last_id += 1
        request = {"id": self.last_id, "method": method, "params": params, **session}
        self.pipe.sendall(json.dumps(request).encode() + b"\0")

    def call(self, method, session, params):
        self.send(method, session, params)
        while True:
            while b"\0" not in self.unread:
                self.unread += self.pipe.recv(65536) or sys.exit("Chromium has gone")
            message, self.unread = self.unread.split(b"\0", 1)
            reply = json.loads(message)
            if reply.get("id") == self.last_id:
                return reply.get("result", {})


class Tab:
    """Opens a new tab, and doesn't wait for its page."""

    def __init__(self, browser, address, background=False):
        self.browser, self.session = browser, {}
        self.target = self.call("Target.createTarget", url=address, background=background)
        self.session = self.call("Target.attachToTarget", **self.target, flatten=True)

    def call(self, method, **params):
        return self.browser.call(method, self.session, params)

    def run(self, code):
        return self.call("Runtime.evaluate", expression=code).get("result", {}).get("value")

    def text(self, selector):
        return self.run(f"document.querySelector({json.dumps(selector)})?.textContent")

    def click(self, *labels):
        for label in labels:
            element = f"""document.querySelector({json.dumps(f'[aria-label="{label}"]')})"""
            self.run(f"{element}.dispatchEvent(new MouseEvent('click', {{bubbles: true}}))")

    def press_rows(self, *rows):
        self.click(*(f"Press row {row}" for row in rows))

    def expect(self, selector, text):
        wait_for(selector, lambda: self.text(selector), text)

    def reload(self):
        self.run("document.querySelector('h1').remove(); location.reload()")
        self.expect("h1", "Grinding for Blue")

    def expect_listed(self, *titles):
        """Opens "My orders" from the editor, and expects these titles in any order."""
        self.click("Make an order")
        self.run("document.querySelector('.editor header button').click()")
        self.expect(".my-orders h2", "My orders")
        listed = "[...document.querySelectorAll('.my-orders strong')].map(it => it.textContent)"
        wait_for("My orders", lambda: sorted(json.loads(self.run(f"JSON.stringify({listed})"))), sorted(titles))


def wait_for(name, read, wanted):
    deadline = time.monotonic() + 20
    while (shown := read()) != wanted:
        if time.monotonic() > deadline:
            sys.exit(f"{name} says {shown!r}, and should say {wanted!r}")
        time.sleep(0.05)


@contextlib.contextmanager
def doomed_tab(profile, address):
    """Opens the page in a browser that's killed at the end, with no chance to save anything."""
    ours, theirs = socket.socketpair()
    ours.settimeout(60)
    browser = subprocess.Popen(
        # Chromium reads the protocol from descriptor 3, and answers on 4.
        ["sh", "-c", 'exec "$@" 3<&0 4<&0 </dev/null', "sh", CHROMIUM, "--headless", "--no-sandbox",
         "--disable-background-networking", "--remote-debugging-pipe", f"--user-data-dir={profile}"],
        stdin=theirs, stdout=subprocess.DEVNULL, stderr=subprocess.DEVNULL, start_new_session=True,
    )
    theirs.close()
    try:
        tab = Tab(Browser(ours), address)
        tab.expect("h1", "Grinding for Blue")
        yield tab
    finally:
        os.killpg(browser.pid, signal.SIGKILL)
        browser.wait()
        ours.close()


def open_day(tab, day, title):
    bookmark = json.dumps({"open": {"market": day}})
    tab.run(f"localStorage.bookmark = {json.dumps(bookmark)}; location.reload()")
    tab.expect("h2", title)


def fill_in(tab, selector, value):
    tab.run(f"""field = document.querySelector({json.dumps(selector)});
        field.value = {json.dumps(value)};
        for (const kind of ['input', 'change']) field.dispatchEvent(new Event(kind, {{bubbles: true}}))""")


def expect_draft(tab, title, par):
    tab.click("Make an order")
    tab.expect(".appraisal", f"Par {par}")
    wait_for("The title", lambda: tab.run("document.querySelector('.editor input').value"), title)


def run_checks(*checks):
    site = functools.partial(Site, directory=os.environ["SITE"])
    server = http.server.ThreadingHTTPServer(("127.0.0.1", 0), site)
    threading.Thread(target=server.serve_forever, daemon=True).start()
    for check in checks:
        with tempfile.TemporaryDirectory(ignore_cleanup_errors=True) as profile:
            check(profile, f"http://127.0.0.1:{server.server_port}/")
