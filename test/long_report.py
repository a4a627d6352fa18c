#!/usr/bin/env python3
"""Saves a report on the longest passages, and then a correction, through the page in Chromium. It
times them by the real clock, which a scene doesn't have."""
import json
import os
import shutil
import subprocess
import time

import built_app
from built_app import call, join, running, start

SECONDS_TO_SAVE = 10


class Tab:
    """Chromium takes DevTools commands on descriptor 3 and answers on 4, each ended by a zero."""

    def __init__(self, chromium):
        flags = ["--headless", "--remote-debugging-pipe", "--user-data-dir=profile"]
        if os.geteuid() == 0:  # Its sandbox doesn't start for root.
            flags.append("--no-sandbox")
        self.process = subprocess.Popen(
            ["sh", "-c", 'exec "$@" 3<&0 4>&1 >chromium.log 2>&1', "sh", chromium, *flags],
            stdin=subprocess.PIPE,
            stdout=subprocess.PIPE,
        )
        self.session, self.last_id, self.unread = {}, 0, b""
        target = self.send("Target.createTarget", url="about:blank")
        self.session = self.send("Target.attachToTarget", **target, flatten=True)

    def send(self, method, **params):
        self.last_id += 1
        command = dict(id=self.last_id, method=method, params=params, **self.session)
        self.process.stdin.write(json.dumps(command).encode() + b"\0")
        self.process.stdin.flush()
        while True:
            while b"\0" not in self.unread:
                more = self.process.stdout.read1()
                assert more, "Chromium has stopped."
                self.unread += more
            message, self.unread = self.unread.split(b"\0", 1)
            if (reply := json.loads(message)).get("id") == self.last_id:
                return reply["result"]

    def evaluate(self, code):
        reply = self.send("Runtime.evaluate", expression=code, returnByValue=True)
        return reply["result"].get("value")

    def wait_for(self, selector):
        deadline = time.monotonic() + 60
        while not self.evaluate(f"!!document.querySelector({selector!r})"):
            assert time.monotonic() < deadline, f"The page never showed {selector}."
            time.sleep(0.05)

    def click(self, selector):
        self.wait_for(selector)
        element = f"document.querySelector({selector!r})"
        self.evaluate(f"{element}.scrollIntoView({{block: 'center'}})")
        box = self.evaluate(f"{element}.getBoundingClientRect().toJSON()")
        middle = dict(x=box["x"] + box["width"] / 2, y=box["y"] + box["height"] / 2)
        for step in ["mousePressed", "mouseReleased"]:
            self.send("Input.dispatchMouseEvent", type=step, button="left", clickCount=1, **middle)

    def close(self):
        self.process.terminate()
        self.process.wait()


def open_form(tab, path):
    tab.send("Page.navigate", url=os.environ["URL"] + path)
    tab.wait_for(".save-bar")


def mark_and_save(tab, reading_id, verses, word, next_screen):
    tab.click(f".word:nth-child({word})")
    tab.wait_for(f".word:nth-child({word}) .slip-sign")
    began = time.monotonic()
    tab.click(".save-bar .primary")
    tab.wait_for(f"{next_screen}, .form-error")
    seconds = time.monotonic() - began
    print(f"  Saving took {seconds:.1f} s.", flush=True)
    assert seconds < SECONDS_TO_SAVE
    [saved] = call("reports/list", id=reading_id)
    assert (saved["verses"], saved["pronunciation_slips"]) == (f"1–{verses}", word)
    return saved["id"]


def check_passage(tab, verses, words, slowdown):
    print(f"{verses} verses of {words} words, at 1/{slowdown} of the processor's speed:")
    reading_id = start("\n".join([" ".join(["בְּרֵאשִׁית"] * words)] * verses))
    tab.send("Emulation.setCPUThrottlingRate", rate=slowdown)
    open_form(tab, f"/readings/{reading_id}/listen")
    tab.click(".every-verse input")
    tab.wait_for(".verse:not(.unheard)")
    report_id = mark_and_save(tab, reading_id, verses, word=1, next_screen=".row-link")
    open_form(tab, f"/readings/{reading_id}/reports/{report_id}/correct")
    mark_and_save(tab, reading_id, verses, word=2, next_screen="a[href$=correct]")


chromium = os.environ.get("CHROME") or shutil.which("chromium")
if not chromium:
    with open(os.environ["SKIP_FILE"], "w") as reason:
        reason.write("Chromium isn't installed.")
    raise SystemExit

with running():
    join("tova")
    tab = Tab(chromium)
    try:
        name, value = built_app.cookie.split("=", 1)
        tab.send("Network.setCookie", name=name, value=value, url=os.environ["URL"])
        check_passage(tab, verses=244, words=12, slowdown=4)
        check_passage(tab, verses=250, words=80, slowdown=1)
    finally:
        tab.close()
