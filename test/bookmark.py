#!/usr/bin/env python3
"""After a crash, an address with no number opens what it would after a clean close."""
from chromium import KICKS, Browser, copy_of, crash, new_profile, serve_site, texts

site = serve_site()


def begin_troupe_2(browser):
    browser.open(site + "?troupe=2")
    browser.set_heights(1)


def begin_tour_1(browser):
    browser.open(site + "?tour=1")
    browser.click("#kick")
    browser.expect(KICKS, 1)
    browser.set_heights(2)


def expect_tour_1(browser):
    browser.expect("location.search", "?tour=1")
    browser.expect(texts(".kicks-left, .plan.set"), ["Show: 90 in", "Show: 90 in", "7 kicks left"])


with new_profile() as crashed:
    crash(crashed, before=begin_troupe_2, lost=begin_tour_1)
    with copy_of(crashed) as profile, Browser(profile) as browser:
        browser.open(site)
        expect_tour_1(browser)
