#!/usr/bin/env python3
"""Fills the built server with the longest melodies, and times a change to the bells or the limit,
each of which changes every tune in one request. To try a larger town, set FAMILIES."""
import json
import os
import re
import subprocess
import time
import urllib.request

URL = os.environ["URL"]
FAMILIES = int(os.environ.get("FAMILIES", "5"))
PASSWORD = "a-long-password"
LETTERS = "C C# D Eb E F F# G G# A Bb B".split()

# This has 300 notes and uses every pitch, so no shift fits it and none can be skipped. Each note
# shares a bar with a rest.
PITCHES = [12 + i * 7 % 108 for i in range(300)]
MELODY = " | ".join(f"{LETTERS[pitch % 12]}{pitch // 12 - 1}. R/2" for pitch in PITCHES)


def new_client():
    opener = urllib.request.build_opener(
        urllib.request.ProxyHandler({}), urllib.request.HTTPCookieProcessor()
    )

    def call(export, **arguments):
        headers = {"content-type": "application/json", "origin": URL}
        request = urllib.request.Request(f"{URL}/_calls/{export}", json.dumps(arguments).encode(), headers)
        return json.loads(opener.open(request, timeout=60).read() or "null")

    return call


def wait_for(attempt):
    for _ in range(300):
        try:
            return attempt()
        except (OSError, IndexError):
            time.sleep(0.1)
    return attempt()


def invited_family(player, number):
    email = f"family{number}@example.com"
    player("people/invite", name=f"Family {number}", email=email, role="family")
    code = wait_for(lambda: re.findall(r"/reset#([\w.-]+)", open("server.log").read())[number])
    family = new_client()
    family("reset/set_password", code=code, password=PASSWORD)
    family("account/sign_in", email=email, password=PASSWORD)
    return family


def best_fit(bells):
    fits = [(sum(pitch + shift not in bells for pitch in PITCHES), shift) for shift in range(-120, 121)]
    return min(fits, key=lambda fit: (fit[0], abs(fit[1]), -fit[1]))


def play():
    player = new_client()
    wait_for(lambda: player("account/sign_in", email="admin@example.com", password=PASSWORD))
    details = {"title": "Long", "day": "9999-12-31", "notation": MELODY, "beats_in_bar": 2, "tempo": 360}
    for number in range(FAMILIES):
        family = invited_family(player, number)
        for _ in range(20):
            family("commissions/add", details=details)

    # The first list leaves every tune as it is, and the second moves them all, so each is saved again.
    earlier = []
    for bells, moves in [([pitch for pitch in range(12, 120) if pitch != 60], False), (list(range(60, 120)), True)]:
        started = time.monotonic()
        player("tower/save_bells", change={"was": earlier, "now": bells})
        print(f"{FAMILIES * 20} tunes were fitted again in {time.monotonic() - started:.2f} s")
        earlier = bells

        fewest, shift = best_fit(bells)
        assert (shift != 0) == moves
        listed = [(tune["changes"], tune["shift"], tune["seconds"]) for tune in player("tunes/list")]
        assert listed == [(fewest, shift, 100)] * FAMILIES * 20

    # Its 600 beats have a strike on every second one, so the lowest limit slows it to 240.
    for was, now, seconds in [(None, 120, 150), (120, None, 100)]:
        started = time.monotonic()
        player("tower/save_limit", change={"was": was, "now": now})
        print(f"{FAMILIES * 20} tunes followed the limit in {time.monotonic() - started:.2f} s")
        listed = [(tune["changes"], tune["shift"], tune["seconds"]) for tune in player("tunes/list")]
        assert listed == [(fewest, shift, seconds)] * FAMILIES * 20


settings = {"ADMIN_EMAIL": "admin@example.com", "ADMIN_PASSWORD": PASSWORD, "SMTP": "log"}
with open("server.log", "w") as log:
    server = subprocess.Popen([os.environ["PROGRAM"]], env={**os.environ, **settings}, stdout=log, stderr=log)
try:
    play()
finally:
    server.terminate()
    server.wait()
