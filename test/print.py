#!/usr/bin/env python3
"""Prints the bus sheets of the built site from Chromium, and checks its pages and its ink.

A page test can't do this, since it never splits a page into sheets of paper.
"""
import base64
import functools
import http.server
import json
import os
import re
import shutil
import subprocess
import sys
import tempfile
import threading
import time
import zlib

LONG_NAME = "Maria Aparecida da Conceição dos Santos Lima"


def family(surname, size, bus):
    return {"surname": surname, "members": [LONG_NAME] * size, "bus": bus}


# Every seat is taken, in the shapes that need the most lines.
SHAPES = [[2] * 22, [1] * 44, [44], [6] * 7 + [2], [2] * 21 + [1, 1], [22, 22]]
FULL = [
    family(f"Albuquerque Nascimento {bus}-{number}", size, bus)
    for bus in range(12)
    for number, size in enumerate(SHAPES[bus % len(SHAPES)])
]

# Bus 12 has 34 aboard and ten pickups to come. Bus 11's fans stand at the first stop.
BUSY = [family(f"Lima {bus}", 1, bus) for bus in range(11)]
BUSY += [family(f"Dias {number}", 2, 11) for number in range(17)]
RESCUE = {"relief": [0], "transfers": [{"family": bus, "bus": 11} for bus in range(10)]}
TROUBLE = [{"minute": 30, "change": {"break_down": bus}} for bus in range(11)]
TROUBLE += [{"minute": 30, "change": {"rescue": RESCUE}}]

CASES = [
    ("made-up", {}, 12),
    ("full", {"setup": {"own_list": FULL}}, 12),
    ("late", {"setup": {"own_list": FULL, "escort": 29 * 60}}, 12),
    ("rescue", {"setup": {"own_list": BUSY}, "events": TROUBLE}, 14),
]


class Chromium:
    """One tab, driven by the DevTools protocol over a pipe."""

    def __init__(self, program, profile):
        self.process = subprocess.Popen(
            ["sh", "-c", 'exec "$@" 3<&0 4>&1 >/dev/null 2>&1', "sh", program, "--headless"]
            + ["--no-sandbox", "--remote-debugging-pipe", f"--user-data-dir={profile}"],
            stdin=subprocess.PIPE,
            stdout=subprocess.PIPE,
        )
        self.unread, self.calls, self.session = b"", 0, {}
        target = self.call("Target.createTarget", url="about:blank")
        self.session = self.call("Target.attachToTarget", flatten=True, **target)

    def call(self, method, **params):
        self.calls += 1
        message = {"id": self.calls, "method": method, "params": params, **self.session}
        self.process.stdin.write(json.dumps(message).encode() + b"\0")
        self.process.stdin.flush()
        while True:
            while b"\0" not in self.unread:
                self.unread += self.process.stdout.read1() or sys.exit("Chromium has gone.")
            text, self.unread = self.unread.split(b"\0", 1)
            reply = json.loads(text)
            if reply.get("id") == self.calls:
                return reply.get("result", {})

    def run(self, script):
        return self.call("Runtime.evaluate", expression=script).get("result", {}).get("value")

    def wait_for(self, script):
        deadline = time.monotonic() + 60
        while not self.run(f"!!({script})"):
            assert time.monotonic() < deadline, f"never true: {script}"
            time.sleep(0.1)

    def close(self):
        self.session = {}
        self.call("Browser.close")
        self.process.wait()


def printout(browser, address, rehearsal):
    button = "[...document.querySelectorAll('button')].find(b => /Print bus/.test(b.textContent))"
    browser.call("Page.navigate", url=address)
    browser.wait_for(button)
    browser.run(f"localStorage.rehearsal = {json.dumps(json.dumps(rehearsal))}; window.old = true")
    browser.call("Page.reload")
    browser.wait_for(f"!window.old && {button}")
    assert browser.run("!document.querySelector('.unreadable')"), "the rehearsal wasn't read"
    browser.run(f"{button}.click()")
    browser.wait_for("document.querySelector('.sheet')")
    printed = browser.call("Page.printToPDF", preferCSSPageSize=True, printBackground=True)
    return base64.b64decode(printed["data"])


def colors(pdf):
    streams = re.findall(rb"/FlateDecode\s+/Length \d+>> stream\n(.*?)\nendstream", pdf, re.S)
    drawing = b"".join(zlib.decompress(stream) for stream in streams)
    return set(re.findall(rb"([\d.]+ [\d.]+ [\d.]+) rg", drawing))


class QuietFiles(http.server.SimpleHTTPRequestHandler):
    def log_message(self, *_):
        pass


def main():
    program = os.environ.get("CHROME_PATH") or shutil.which("chromium")
    if not program:
        with open(os.environ["SKIP_FILE"], "w") as reason:
            reason.write("Chromium wasn't found.")
        return

    files = functools.partial(QuietFiles, directory=os.environ["SITE"])
    server = http.server.ThreadingHTTPServer(("127.0.0.1", 0), files)
    threading.Thread(target=server.serve_forever, daemon=True).start()
    with tempfile.TemporaryDirectory(ignore_cleanup_errors=True) as profile:
        browser = Chromium(program, profile)
        try:
            for name, rehearsal, sheets in CASES:
                pdf = printout(browser, f"http://127.0.0.1:{server.server_port}/", rehearsal)
                sizes = re.findall(rb"/MediaBox \[0 0 ([\d.]+) ([\d.]+)\]", pdf)
                pages = [tuple(round(float(side) / 72 * 25.4) for side in size) for size in sizes]
                assert pages == [(210, 297)] * sheets, f"{name}: the pages, in mm, are {pages}"
                assert colors(pdf) == {b"0 0 0", b"1 1 1"}, f"{name}: the colors are {colors(pdf)}"
        finally:
            browser.close()


if __name__ == "__main__":
    main()
