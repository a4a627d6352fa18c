"""What the scripts share: starting the built server, and calling it as whoever joined last."""
import contextlib
import json
import os
import re
import subprocess
import time
import urllib.request

cookie = ""


def call(export, **arguments):
    global cookie
    request = urllib.request.Request(
        f"{os.environ['URL']}/_calls/{export}",
        json.dumps(arguments).encode(),
        {"content-type": "application/json", "cookie": cookie, "origin": os.environ["URL"]},
    )
    with urllib.request.urlopen(request, timeout=60) as reply:
        cookie = reply.headers.get("set-cookie", cookie).split(";")[0]
        return json.loads(reply.read() or "null")


def wait_for_log(pattern):
    for _ in range(300):
        with open("log") as log:
            if found := re.search(pattern, log.read(), re.DOTALL):
                return found
        time.sleep(0.1)
    raise SystemExit(f"The server never logged {pattern}.")


def join(name):
    account = dict(name=name, email=f"{name}@example.com", password="a-long-password")
    call("account/join", **account)
    code = wait_for_log(rf"{name}@example.com.*?code to join.*?mail: +(\S+)")[1]
    call("account/join", **account, code=code)


def setup_of(passage):
    return dict(details=dict(student_name="Maya", title="Matot-Masei"), passage=passage)


def start(passage):
    return call("readings/start", entered=setup_of(passage))


@contextlib.contextmanager
def running():
    with open("log", "w") as log:
        settings = {**os.environ, "SMTP": "log"}
        server = subprocess.Popen([os.environ["PROGRAM"]], env=settings, stdout=log, stderr=log)
    try:
        wait_for_log("listening on")
        yield
    finally:
        server.terminate()
        server.wait()
