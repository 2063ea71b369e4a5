#!/usr/bin/env python3
"""The page says so when the challenge can't be copied. A page test's clipboard never refuses."""
from chromium import Browser, new_profile, serve_site, texts

site = serve_site()
CHALLENGE = "document.querySelector('.score button:last-child')"
REFUSAL = "The link couldn't be copied. Send this page's address instead."


def finish_tour(browser):
    for night in [1, 2, 3]:
        browser.set_heights(3)
        browser.start_show()
        browser.click(".program button")
        if night < 3:
            browser.click(".program button")


with new_profile() as profile, Browser(profile) as browser:
    for query, finish in [("?troupe=1", Browser.finish_evening), ("?tour=1", finish_tour)]:
        browser.open(site + query)
        browser.run("navigator.clipboard.writeText = () => Promise.reject(new DOMException('refused'))")
        finish(browser)
        browser.expect(f"{CHALLENGE}?.textContent", "Challenge a friend")
        browser.click_as_person(CHALLENGE)
        browser.expect(f"{texts('.toast')}.map(it => it.includes({REFUSAL!r}))", [True])
