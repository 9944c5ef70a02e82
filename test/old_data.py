#!/usr/bin/env python3
"""Starts the built server on data that the last release without limits saved.

Its one series has four slots a game. Ridge won Game 1, and Cola has aired in Games 1 and 2.
The figures below are those that the old release gave for it.
"""
import http.cookiejar
import json
import os
import pathlib
import subprocess
import time
import urllib.error
import urllib.request

URL = os.environ["URL"]
browser = urllib.request.build_opener(
    urllib.request.ProxyHandler({}),
    urllib.request.HTTPCookieProcessor(http.cookiejar.CookieJar()),
)


def call(export, **arguments):
    headers = {"Content-Type": "application/json", "Idempotency-Key": os.urandom(16).hex()}
    request = urllib.request.Request(f"{URL}/_calls/{export}", json.dumps(arguments).encode(), headers)
    return json.load(browser.open(request, timeout=30))


def wait_until_serving():
    for _ in range(300):
        try:
            return browser.open(f"{URL}/healthz", timeout=30)
        except urllib.error.URLError:
            time.sleep(0.1)
    raise SystemExit("The server didn't start.")


def expect(found, wanted):
    assert found == wanted, f"found {found}, and wanted {wanted}"


def check_series():
    call("account/sign_in", email="pat@example.com", password="a-long-password")
    [series] = call("series/list")
    book = call("promises/all", id=series["id"])
    entries = book["entries"]
    expect(book["limits"], [None] * 7)
    expect([it.get("most_per_game") for it in entries], [None] * 4)
    expect(
        [(it["name"], it["placement"]["by_game"], it["placement"]["standing"]) for it in entries],
        [
            ("Cola (no. 1)", [0, 3, 2, 0, 0, 0, 0], "safe"),
            ("Zest", [0, 0, 2, 3, 0, 0, 0], "safe"),
            ("COLA (no. 3)", [0, 0, 0, 1, 4, 0, 0], "at_risk"),
            ("Dune", [0, 0, 0, 0, 0, 4, 4], "no_room"),
        ],
    )
    expect([it["placement"]["is_held_back"] for it in entries], [False] * 4)
    zests_history = [{"cut": [7, 6]}, {"sponsor": ["Acme", "Zest"]}, {"cut": [6, 5]}]
    expect(
        [[(line["by"], line["terms"]) for line in it["amendments"]] for it in entries],
        [[], [("sam", terms) for terms in zests_history], [], []],
    )


os.mkdir("data", 0o700)
archive = pathlib.Path(__file__).parent / "data" / "before_limits.tgz"
subprocess.run(["tar", "--no-same-owner", "-xzf", archive, "-C", "data"], check=True)
settings = {"DATA": "data", "DATA_THERE": "1", "SMTP": "log"}
server = subprocess.Popen([os.environ["PROGRAM"]], env=os.environ | settings)
try:
    wait_until_serving()
    check_series()
finally:
    server.terminate()
    server.wait()
