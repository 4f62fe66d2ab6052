#!/usr/bin/env python3
"""Plays the built site in Chromium, kills the browser, and looks for the bests in a new one."""
import contextlib
import functools
import http.server
import json
import os
import shutil
import signal
import socket
import subprocess
import sys
import tempfile
import threading
import time

CHROMIUM = os.environ.get("CHROME_PATH") or shutil.which("chromium")


class Site(http.server.SimpleHTTPRequestHandler):
    def log_message(self, *_):
        pass


class Browser:
    """Speaks the DevTools protocol, whose messages each end in a zero byte."""

    def __init__(self, pipe):
        self.pipe, self.unread, self.last_id = pipe, b"", 0

    def send(self, method, session, params):
        self.last_id += 1
        request = {"id": self.last_id, "method": method, "params": params, **session}
        self.pipe.sendall(json.dumps(request).encode() + b"\0")

    def call(self, method, session, params):
        self.send(method, session, params)
        while True:
            while b"\0" not in self.unread:
                self.unread += self.pipe.recv(65536) or sys.exit("Chromium has gone")
            message, self.unread = self.unread.split(b"\0", 1)
            reply = json.loads(message)
            if reply.get("id") == self.last_id:
                return reply.get("result", {})


class Tab:
    """Opens a new tab, and doesn't wait for its page."""

    def __init__(self, browser, address, background=False):
        self.browser, self.session = browser, {}
        self.target = self.call("Target.createTarget", url=address, background=background)
        self.session = self.call("Target.attachToTarget", **self.target, flatten=True)

    def call(self, method, **params):
        return self.browser.call(method, self.session, params)

    def run(self, code):
        return self.call("Runtime.evaluate", expression=code).get("result", {}).get("value")

    def text(self, selector):
        return self.run(f"document.querySelector({json.dumps(selector)})?.textContent")

    def click(self, *labels):
        for label in labels:
            element = f"""document.querySelector({json.dumps(f'[aria-label="{label}"]')})"""
            self.run(f"{element}.dispatchEvent(new MouseEvent('click', {{bubbles: true}}))")

    def press_rows(self, *rows):
        self.click(*(f"Press row {row}" for row in rows))

    def expect(self, selector, text):
        wait_for(selector, lambda: self.text(selector), text)

    def reload(self):
        self.run("document.querySelector('h1').remove(); location.reload()")
        self.expect("h1", "Grinding for Blue")

    def expect_listed(self, *titles):
        """Opens "My orders" from the editor, and expects these titles in any order."""
        self.click("Make an order")
        self.run("document.querySelector('.editor header button').click()")
        self.expect(".my-orders h2", "My orders")
        listed = "[...document.querySelectorAll('.my-orders strong')].map(it => it.textContent)"
        wait_for("My orders", lambda: sorted(json.loads(self.run(f"JSON.stringify({listed})"))), sorted(titles))


def wait_for(name, read, wanted):
    deadline = time.monotonic() + 20
    while (shown := read()) != wanted:
        if time.monotonic() > deadline:
            sys.exit(f"{name} says {shown!r}, and should say {wanted!r}")
        time.sleep(0.05)


@contextlib.contextmanager
def doomed_tab(profile, address):
    """Opens the page in a browser that's killed at the end, with no chance to save anything."""
    ours, theirs = socket.socketpair()
    ours.settimeout(60)
    browser = subprocess.Popen(
        # Chromium reads the protocol from descriptor 3, and answers on 4.
        ["sh", "-c", 'exec "$@" 3<&0 4<&0 </dev/null', "sh", CHROMIUM, "--headless", "--no-sandbox",
         "--disable-background-networking", "--remote-debugging-pipe", f"--user-data-dir={profile}"],
        stdin=theirs, stdout=subprocess.DEVNULL, stderr=subprocess.DEVNULL, start_new_session=True,
    )
    theirs.close()
    try:
        tab = Tab(Browser(ours), address)
        tab.expect("h1", "Grinding for Blue")
        yield tab
    finally:
        os.killpg(browser.pid, signal.SIGKILL)
        browser.wait()
        ours.close()


def feathers_outlast_a_kill(profile, address):
    with doomed_tab(profile, address) as tab:
        tab.press_rows(1, 1)
        tab.click("Order 2")
        tab.press_rows(1, 3, 2)
        tab.expect("figcaption", "2 of 18 painted, 2 gilded")
        time.sleep(2)

    # The first of these is killed too, as soon as it has the bests back.
    for _ in range(2):
        with doomed_tab(profile, address) as tab:
            tab.expect("figcaption", "2 of 18 painted, 2 gilded")


def open_day(tab, day, title):
    bookmark = json.dumps({"choice": {"market": day}})
    tab.run(f"localStorage.bookmark = {json.dumps(bookmark)}; location.reload()")
    tab.expect("h2", title)


def a_days_best_outlasts_a_kill(profile, address):
    with doomed_tab(profile, address) as tab:
        open_day(tab, "2027-01-08", "8 January 2027")
        tab.press_rows(1, 2, 2, 3, 3)
        tab.expect(".order dl", "Presses5Par5Best5")
        time.sleep(2)

    with doomed_tab(profile, address) as tab:
        open_day(tab, "2027-01-08", "8 January 2027")
        tab.expect(".order dl", "Presses0Par5Best5")


def a_made_orders_best_outlasts_a_kill(profile, address):
    with doomed_tab(profile, address) as tab:
        tab.click("Make an order")
        tab.expect(".appraisal", "Par 2")

        # The link has to show even if the browser won't copy it.
        tab.run("navigator.clipboard.writeText = () => Promise.reject(new DOMException())")
        tab.run("document.querySelector('.editor footer button').click()")
        tab.expect(".shown-link span", "Copy it from here.")
        link = tab.run("document.querySelector('.shown-link input').value")
        tab.run("document.querySelector('.editor .primary').click()")
        tab.expect(".eyebrow", "A painter's own order")
        tab.press_rows(1, 1)
        tab.expect(".order dl", "Presses2Par2Best2")
        time.sleep(2)

    with doomed_tab(profile, link) as tab:
        tab.expect(".eyebrow", "A painter's own order")
        tab.expect(".order dl", "Presses0Par2Best2")
        tab.expect("figcaption", "Each order paints a feather. Par gilds it.")


def fill_in(tab, selector, value):
    tab.run(f"""field = document.querySelector({json.dumps(selector)});
        field.value = {json.dumps(value)};
        for (const kind of ['input', 'change']) field.dispatchEvent(new Event(kind, {{bubbles: true}}))""")


def expect_draft(tab, title, par):
    tab.click("Make an order")
    tab.expect(".appraisal", f"Par {par}")
    wait_for("The title", lambda: tab.run("document.querySelector('.editor input').value"), title)


def made_work_outlasts_a_kill(profile, address):
    with doomed_tab(profile, address) as tab:
        expect_draft(tab, "A First Pinch", 2)
        tab.click("Column 2")
        fill_in(tab, '[aria-label="Size in row 3"]', "5")
        fill_in(tab, ".floor label:last-child select", "5")
        fill_in(tab, ".editor input", "Mine")
        tab.run("document.querySelector('.editor .primary').click()")
        tab.expect(".order h2", "Mine")
        time.sleep(2)

    # The editor is opened at once, so it mustn't take the draft for missing while that's on its way.
    with doomed_tab(profile, address) as tab:
        expect_draft(tab, "Mine", 4)
        tab.expect_listed("Mine")
        tab.expect(".my-orders small", "Par 4")
        tab.click("Remove Mine")
        time.sleep(2)

    with doomed_tab(profile, address) as tab:
        expect_draft(tab, "Mine", 4)
        time.sleep(2)
        tab.expect_listed()


def run_checks(*checks):
    site = functools.partial(Site, directory=os.environ["SITE"])
    server = http.server.ThreadingHTTPServer(("127.0.0.1", 0), site)
    threading.Thread(target=server.serve_forever, daemon=True).start()
    for check in checks:
        with tempfile.TemporaryDirectory(ignore_cleanup_errors=True) as profile:
            check(profile, f"http://127.0.0.1:{server.server_port}/")


if __name__ == "__main__":
    run_checks(
        feathers_outlast_a_kill,
        a_days_best_outlasts_a_kill,
        a_made_orders_best_outlasts_a_kill,
        made_work_outlasts_a_kill,
    )
