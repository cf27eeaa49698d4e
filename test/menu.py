#!/usr/bin/env python3
"""A finger's long press on the forest opens no menu, and a right click still does.

A page test can't make a long press, or see whether the page refused a menu, so this drives Chromium
by its DevTools protocol.
"""
import functools
import http.server
import itertools
import json
import os
import shutil
import signal
import subprocess
import sys
import tempfile
import threading
import time

signal.signal(signal.SIGALRM, lambda *_: sys.exit("Chromium took too long"))
signal.alarm(120)


class Files(http.server.SimpleHTTPRequestHandler):
    def log_message(self, *_):
        pass


def find_chromium():
    names = [os.environ.get("CHROME"), os.environ.get("CHROME_PATH"), "chromium", "google-chrome"]
    return next(filter(None, (name and shutil.which(name) for name in names)))


class Page:
    def __init__(self, profile):
        flags = ["--headless", "--remote-debugging-pipe", "--window-size=900,700"]
        flags.append(f"--user-data-dir={profile}")
        if os.getuid() == 0:
            flags.append("--no-sandbox")  # Its sandbox doesn't work for root.

        # Chromium reads its commands from descriptor 3, and replies on 4.
        self.chromium = subprocess.Popen(
            ["sh", "-c", 'exec "$@" 3<&0 4>&1 >/dev/null 2>&1', "sh", find_chromium(), *flags],
            stdin=subprocess.PIPE, stdout=subprocess.PIPE)
        self.ids, self.session = itertools.count(1), {}
        target = self.call("Target.createTarget", url="about:blank")
        self.session = self.call("Target.attachToTarget", flatten=True, **target)

    def call(self, method, **params):
        number = next(self.ids)
        command = {"id": number, "method": method, "params": params, **self.session}
        self.chromium.stdin.write(json.dumps(command).encode() + b"\0")
        self.chromium.stdin.flush()
        while True:
            message = iter(lambda: self.chromium.stdout.read(1).strip(b"\0"), b"")
            reply = json.loads(b"".join(message))
            if reply.get("id") == number:
                assert "result" in reply, reply
                return reply["result"]

    def wait_for(self, expression):
        while True:
            value = self.call("Runtime.evaluate", expression=expression)["result"].get("value")
            if value:
                return value
            time.sleep(0.1)

    def next_menu(self):
        self.wait_for("menus.length")
        return self.wait_for("menus.shift().defaultPrevented ? 'refused' : 'opened'")

    def close(self):
        self.chromium.stdin.close()
        try:
            self.chromium.wait(timeout=10)
        finally:
            self.chromium.kill()


files = functools.partial(Files, directory=os.environ["SITE"])
server = http.server.ThreadingHTTPServer(("127.0.0.1", 0), files)
threading.Thread(target=server.serve_forever, daemon=True).start()
with tempfile.TemporaryDirectory(ignore_cleanup_errors=True) as profile:
    page, spot = Page(profile), {"x": 500, "y": 250}
    try:
        page.call("Page.navigate", url=f"http://127.0.0.1:{server.server_port}/")
        page.wait_for("document.elementFromPoint(500, 250)?.tagName == 'CANVAS'")
        page.wait_for("menus = []; addEventListener('contextmenu', event => menus.push(event)); true")

        page.call("Emulation.setEmitTouchEventsForMouse", enabled=True, configuration="mobile")
        page.call("Input.emulateTouchFromMouseEvent", type="mousePressed", button="left", **spot)
        assert page.next_menu() == "refused", "a long press opened the menu"
        page.call("Input.emulateTouchFromMouseEvent", type="mouseReleased", button="left", **spot)
        page.call("Emulation.setEmitTouchEventsForMouse", enabled=False)

        page.call("Input.dispatchMouseEvent", type="mousePressed", button="right", **spot)
        assert page.next_menu() == "opened", "a right click opened no menu"
    finally:
        page.close()
