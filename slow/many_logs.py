#!/usr/bin/env python3
"""A season of daily logs opens and reloads in at most twice the time of one with the same readings.

    stet build && SITE=site/tmp/site slow/many_logs.py
"""
import math
import os
import sys
import time

sys.path.append(os.path.join(os.path.dirname(__file__), "..", "test"))
from chromium import DAY, HEADER, TEN_O_CLOCK, Browser, Tab

DAYS = 120
ROWS_A_DAY = 14_400


def rows_of(day):
    """Four hours in a wind that builds and dies, with a tack every ten minutes."""
    rows = []
    for second in range(ROWS_A_DAY):
        leg, wind = second // 600, 14 + 5 * math.sin(day + second / 3000)
        angle = (30 + 17 * (leg % 7)) * (1 if leg % 2 else -1)
        rows.append(f"{TEN_O_CLOCK + day * DAY + second},{3 + wind / 4:.2f},{wind:.1f},{angle},{-angle % 360},0\n")
    return "".join(rows)


def seconds_to_read(tab, begin):
    start = time.monotonic()
    begin()
    tab.wait_for_readings(DAYS * ROWS_A_DAY)
    return time.monotonic() - start


def measure(logs):
    with Browser() as browser:
        paths = [browser.write(f"{day}.csv", HEADER + log) for day, log in enumerate(logs)]
        tab = Tab(browser)
        tab.press("button", "Use my own log")
        opening = seconds_to_read(tab, lambda: tab.open_files(paths))
        reloading = seconds_to_read(tab, tab.reload)
        print(f"In {len(logs)} files: {opening:.1f} s to open, and {reloading:.1f} s to reload", flush=True)
        return opening, reloading, tab.wait_for("document.querySelector('.matrix').textContent")


days = [rows_of(day) for day in range(DAYS)]
one, many = measure(["".join(days)]), measure(days)
assert many[2] == one[2], "The many logs make another table."
assert many[0] <= 2 * one[0] and many[1] <= 2 * one[1], "The many logs take over twice as long."
