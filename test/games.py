"""The play that the scripts about a crash share."""
from chromium import serve_site


def finish_troupe_1(browser):
    browser.open(serve_site() + "?troupe=1")
    browser.finish_evening()


def begin_troupe_3(browser):
    browser.open(serve_site() + "?troupe=3")
    browser.set_heights(1)
