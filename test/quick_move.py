#!/usr/bin/env python3
"""After a crash, a finished evening comes back, however soon a key is pressed."""
import time

from chromium import SLOW_STORAGE, Browser, copy_of, crash, new_profile, serve_site, texts
from games import begin_troupe_3, finish_troupe_1

site = serve_site()
SUMMARY = (
    "Of 5 show kicks, you set 2 too high, 3 too low and 0 just right. "
    "On average, you set the hat 3.4 inches too low."
)


def expect_both_evenings(browser):
    browser.click("#your-evenings")

    # The quick move may have counted, which would list troupe 2 first.
    listed = texts(".history a, .history b")
    browser.expect(f"{listed}.slice(-4)", ["Troupe 1", "67%", "Troupe 3", "In practice"])
    browser.expect(texts(".habit"), [SUMMARY])


def move_quickly(crashed, troupe, after=0, **device):
    with copy_of(crashed) as profile:
        with Browser(profile) as browser:
            browser.visit(f"{site}?troupe={troupe}", **device)
            time.sleep(after)
            browser.press("s")
            browser.wait_until_ready()
            if troupe == 1:
                browser.expect(texts(".percent"), ["67%"])
            expect_both_evenings(browser)
            browser.close()

        with Browser(profile) as browser:
            browser.open(site + "?troupe=2")
            expect_both_evenings(browser)


with new_profile() as crashed:
    crash(crashed, before=begin_troupe_3, lost=finish_troupe_1)
    for troupe in [2, 1]:
        move_quickly(crashed, troupe)
        move_quickly(crashed, troupe, slowdown=6)
        move_quickly(crashed, troupe, after=2, script=SLOW_STORAGE)
