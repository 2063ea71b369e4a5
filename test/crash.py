#!/usr/bin/env python3
"""An evening outlasts a browser that's killed. Page tests can't kill theirs, so this runs its own."""
from chromium import HEIGHTS, KICKS, Browser, new_profile, serve_site, texts

address = serve_site() + "?troupe=1"
heights = ["Show: 91 in"] * 4

with new_profile() as profile:
    with Browser(profile) as browser:
        browser.open(address)
        for kicks in range(1, 5):
            browser.click("[aria-label='Raise the hat']")
            browser.click("#kick")
            browser.expect(KICKS, kicks)
            browser.expect("document.querySelector('#kick').ariaDisabled == 'true'", False)
            browser.click("#choose")
        browser.expect(HEIGHTS, heights)
        browser.wait_for_copy()

    with Browser(profile) as browser:
        browser.open(address)
        browser.expect(KICKS, 4)
        browser.expect(HEIGHTS, heights)
        browser.expect(texts("[aria-selected=true] strong"), ["Ragna"])
