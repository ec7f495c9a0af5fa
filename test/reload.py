#!/usr/bin/env python3
"""After a reload, the first table that can be downloaded is made of every log."""
from chromium import DAY, HEADER, TEN_O_CLOCK, Browser, Tab, rows

# Only the last log shows that the first was motoring.
UNAWARE = "time,bsp,aws,awa,hdg\n" + rows(TEN_O_CLOCK - DAY, 300, "7.5,10.97,46.8,90")
MOTORING = HEADER + rows(TEN_O_CLOCK - DAY, 300, "7.5,10.97,46.8,90,1800")

with Browser() as browser:
    tab = Tab(browser)
    tab.press("button", "Use my own log")
    tab.open_files([browser.write("unaware.csv", UNAWARE)])
    tab.press("label", "The engine was off wherever unaware.csv doesn't say")
    tab.open_files([
        browser.write(f"{day}.csv", HEADER + rows(TEN_O_CLOCK + day * DAY, 14_400, "7,13.9,59.7,90,0"))
        for day in range(30)
    ])
    tab.open_files([browser.write("motoring.csv", MOTORING)])
    tab.wait_for("document.querySelectorAll('.logs details').length == 32")
    tab.wait_for_readings(432_300)
    tab.go_to("Export")
    tab.press("button", "Download the table")
    before = browser.take_download("targets.csv")
    measured = [line.split(",")[:5] for line in before.splitlines() if ",measured," in line]
    assert measured == [["12.00", "90.0", "7.00", "measured", "430140"]], measured

    tab.reload(first="""
      let hasGone = false, hasDownloaded = false
      watch(() => {
        hasGone ||= press('.stages b', 'Export')
        hasDownloaded ||= press('button', 'Download the table')
      })
    """)
    after = browser.take_download("targets.csv")
    assert after == before, [line for line in after.splitlines() if ",measured," in line]
