#!/usr/bin/env python3
"""The game can be played though IndexedDB refuses to open, or never answers."""
from chromium import HEIGHTS, KICKS, Browser, new_profile, serve_site, storage_answers, texts

address = serve_site() + "?troupe=1"
NOTICE = texts(".alert")

with new_profile() as profile, Browser(profile) as browser:
    browser.visit(address, script="indexedDB.open = () => { throw new DOMException('refused') }")
    browser.wait_until_ready()
    browser.set_heights(1)

with new_profile() as profile, Browser(profile) as browser:
    browser.visit(address, script=storage_answers("new Promise(() => {})"))
    browser.expect(NOTICE, ["Looking for your saved play. Moves don't count just yet."])
    for key in "sk":
        browser.press(key)
    assert browser.run(f"[{HEIGHTS}, {KICKS}, {texts('[data-kind]')}]") == [[], 0, []]
    browser.wait_until_ready()
    assert 20_000 <= browser.run("performance.now()") < 30_000
    browser.expect(NOTICE, [])
    browser.set_heights(5)
    browser.open(address)
    browser.expect(HEIGHTS, ["Show: 90 in"] * 5)
