#!/usr/bin/env python3
"""After a crash, an address with no number opens what it would after a clean close, and a game that
the player has chosen stays open."""
import contextlib
import re

from chromium import HELD_STORAGE, KICKS, Browser, copy_of, crash, new_profile, serve_site, texts
from games import begin_troupe_3, finish_troupe_1

site = serve_site()
WHERE = f"[location.search, {texts('.troupe-number')}]"


def play_nothing(browser):
    browser.open(site)


def begin_troupe_2(browser):
    browser.open(site + "?troupe=2")
    browser.set_heights(1)


def begin_tour_1(browser):
    browser.open(site + "?tour=1")
    browser.click("#kick")
    browser.expect(KICKS, 1)
    browser.set_heights(2)


def expect_tour_1(browser):
    browser.expect("location.search", "?tour=1")
    browser.expect(texts(".kicks-left, .plan.set"), ["Show: 90 in", "Show: 90 in", "7 kicks left"])


def expect_new_troupe(browser):
    number = re.fullmatch(r"\?troupe=(\d+)", browser.run("location.search"))[1]
    assert number not in ["1", "3"], f"troupe {number} isn't new"
    browser.expect(texts(".troupe-number, .plan"), [f"Troupe {number}"] + ["Not set"] * 5)


@contextlib.contextmanager
def reopened(crashed, address):
    with copy_of(crashed) as profile, Browser(profile) as browser:
        browser.visit(address, script=HELD_STORAGE)
        yield browser


def let_storage_answer(browser):
    browser.run("answer()")
    browser.wait_until_ready()


def press_s(browser):
    browser.press("s")


def reload(browser):
    browser.run("window.isOld = true; location.reload()")
    browser.expect("!window.isOld && !!document.querySelector('main')", True)


def choose_troupe_2(browser):
    browser.click("#your-evenings")
    browser.click(".history a")
    browser.expect("location.search", "?troupe=2")


def choose_new_troupe(browser):
    browser.click("[aria-label='New troupe']")


def expect_to_resume(crashed, expect_game):
    for meanwhile in [press_s, reload]:
        with reopened(crashed, site) as browser:
            meanwhile(browser)
            let_storage_answer(browser)
            expect_game(browser)
            browser.run("history.back()")
            browser.expect("location.href", "about:blank")


def expect_to_stay(crashed):
    for query, meanwhile in [("?troupe=2", press_s), ("", choose_troupe_2), ("", choose_new_troupe)]:
        with reopened(crashed, site + query) as browser:
            meanwhile(browser)
            chosen = browser.run(WHERE)
            let_storage_answer(browser)
            assert browser.run(WHERE) == chosen


with new_profile() as crashed:
    crash(crashed, before=begin_troupe_2, lost=begin_tour_1)
    expect_to_resume(crashed, expect_tour_1)
    expect_to_stay(crashed)

with new_profile() as crashed:
    crash(crashed, before=play_nothing, lost=begin_tour_1)
    expect_to_resume(crashed, expect_tour_1)

with new_profile() as crashed:
    crash(crashed, before=begin_troupe_3, lost=finish_troupe_1)
    expect_to_resume(crashed, expect_new_troupe)
