#!/usr/bin/env python3
"""However logs come in, each stage shows what it did before, a wait, or what all of them make."""
import json

from chromium import DAY, HEADER, TEN_O_CLOCK, Browser, Tab, rows

STAGES = ["Targets", "Tacks", "Export"]

# The stages' outcomes, and all that the present one shows.
SCREEN = """[...document.querySelectorAll('.stages small, main')].map(it => it.textContent).join('|')"""
WAITING = "Reading…|" * 7 + "Reading your logs…"


def log(day):
    """Each day is on another tack than the last and is faster, so it changes every stage."""
    angle = 53.1 if day % 2 else -53.1
    return HEADER + rows(TEN_O_CLOCK + day * DAY, 300, f"{6 + day / 100},10,{angle},90,0")


def recording(stage):
    """A script that goes to a stage at once, and notes all that it shows from then on."""
    return f"""
      window.screens = []
      watch(() => {{
        const chosen = document.querySelector('.stages [aria-selected=true] b')
        if (chosen?.textContent != '{stage}') return press('.stages b', '{stage}')
        if (screens.at(-1) != {SCREEN}) screens.push({SCREEN})
      }})
    """


def expect_only(tab, days, allowed, what):
    tab.wait_for_readings(300 * days)
    tab.wait_for(f"screens.at(-1) == {SCREEN}")
    earlier = tab.run("screens")[:-1]
    assert all(screen in allowed for screen in earlier), (what, [screen[:160] for screen in earlier])


def give(tab, stage, event):
    """Gives the page some logs, and goes straight to a stage."""
    tab.reload()
    tab.go_to("Log")
    tab.wait_for("!!document.querySelector('textarea') && !document.body.textContent.includes('Reading…')")
    tab.run(f"""
      const data = new DataTransfer(), field = document.querySelector('textarea')
      {event}
      {recording(stage)}
    """)


def drop(texts):
    return f"""
      for (const text of {json.dumps(texts)}) data.items.add(new File([text], 'day.csv'))
      field.dispatchEvent(new DragEvent('drop', {{ dataTransfer: data, bubbles: true, cancelable: true }}))
    """


def paste(text):
    """One that's this long is added at once."""
    return f"""
      data.setData('text/plain', {json.dumps(text + "#" * 50_000)})
      field.dispatchEvent(new ClipboardEvent('paste', {{ clipboardData: data, bubbles: true, cancelable: true }}))
    """


for stage in STAGES:
    with Browser() as browser:
        tab = Tab(browser)
        give(tab, stage, drop([log(0), "Not a log", HEADER, log(1), log(2)]))
        expect_only(tab, 3, [WAITING], f"{stage}, with files dropped on the sample")

        give(tab, stage, paste(log(3)))
        expect_only(tab, 4, [WAITING], f"{stage}, after a paste")

        tab.reload(first=recording(stage))
        expect_only(tab, 4, [WAITING], f"{stage}, after a reload")

        before = tab.run(SCREEN)
        tab.run("screens = []")
        other = Tab(browser)
        give(other, stage, drop([log(4), log(5), log(6)]))
        expect_only(other, 7, [WAITING], f"{stage}, with more files dropped")
        expect_only(tab, 7, [before, WAITING], f"{stage}, with files dropped in another tab")
