#!/usr/bin/env python3
"""Which clicks of a quick run count. A page test can't send the second alone, or a third."""
import time

from chromium import HEIGHTS, KICKS, Browser, new_profile, serve_site

address = serve_site() + "?troupe=1"
CHOOSE = "document.querySelector('#choose')"
KICK = "document.querySelector('#kick')"

with new_profile() as profile, Browser(profile) as browser:
    browser.open(address)
    for count in [1, 2, 3]:
        browser.click_as_person(CHOOSE, count)
    browser.click_as_person(KICK, count=2)
    time.sleep(2)  # A kick takes this long.
    assert browser.run(f"[{HEIGHTS}, {KICKS}, {KICK}.ariaDisabled == 'true']") == [["Show: 90 in"], 0, False]

    browser.click_as_person(KICK, count=3)
    browser.expect(KICKS, 1)
