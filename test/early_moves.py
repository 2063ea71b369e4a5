#!/usr/bin/env python3
"""Whatever is pressed before storage answers, on any screen that has moves, the play that a crash
took comes back, and so does all that was shown as made."""
import time

from chromium import (
    HEIGHTS, HELD_STORAGE, KICKS, Browser, copy_of, crash, new_profile, serve_site, texts,
)
from games import finish_troupe_1

site = serve_site()
SHOWN = f"[{HEIGHTS}, {KICKS}, {texts('.night-sign .night')}, !!document.querySelector('.program, .percent')]"
BUTTONS = "document.querySelectorAll('main button:not([role=tab])')"
ACCEPT = "document.querySelector('dialog[open] .primary')"


def leave_games_at_each_stage(browser):
    for game, heights in [("troupe=4", 5), ("tour=5", 3), ("tour=6", 3)]:
        browser.open(f"{site}?{game}")
        browser.set_heights(heights)
    browser.start_show()


def press_everything(browser):
    for key in "sk":
        browser.press(key)
    for index in reversed(range(browser.run(f"{BUTTONS}.length"))):
        for button in [f"{BUTTONS}[{index}]", ACCEPT]:
            if browser.run(f"!!{button}"):
                browser.click_as_person(button)
    time.sleep(2)  # A kick takes this long.


with new_profile() as crashed:
    crash(crashed, before=leave_games_at_each_stage, lost=finish_troupe_1)
    for game in ["troupe=2", "troupe=4", "tour=5", "tour=6"]:
        with copy_of(crashed) as profile, Browser(profile) as browser:
            browser.visit(f"{site}?{game}", script=HELD_STORAGE)
            press_everything(browser)
            shown = browser.run(SHOWN)
            browser.run("answer()")
            browser.wait_until_ready()
            browser.open(f"{site}?{game}")
            browser.expect(SHOWN, shown)
            browser.open(site + "?troupe=1")
            browser.expect(texts(".percent"), ["67%"])
