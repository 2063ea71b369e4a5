#!/usr/bin/env python3
"""The evidence can be read with a high-contrast theme, which page tests can't turn on."""
import base64
import itertools
import json
import struct
import zlib

from chromium import KICKS, Browser, new_profile, serve_site

site = serve_site()


def brightnesses(png):
    """Returns each pixel's relative luminance, from a PNG as Chromium writes one."""
    width, height, _, color_type = struct.unpack(">IIBB", png[16:26])
    step = {2: 3, 6: 4}[color_type]
    packed, at = b"", 8
    while at < len(png):
        size, kind = struct.unpack(">I4s", png[at:at + 8])
        packed += png[at + 8:at + 8 + size] if kind == b"IDAT" else b""
        at += size + 12

    data, row, found = iter(zlib.decompress(packed)), [0] * step * (width + 1), []
    for _ in range(height):
        method, above, row = next(data), row, [0] * step
        for i in range(step * width):
            left, up, corner = row[i], above[i + step], above[i]
            nearest = min(left, up, corner, key=lambda it: abs(left + up - corner - it))
            row.append((next(data) + [0, left, up, (left + up) // 2, nearest][method]) % 256)
        found += [luminance(row[i:i + 3]) for i in range(step, len(row), step)]
    return found


def luminance(color):
    linear = [c / 255 / 12.92 if c <= 10 else ((c / 255 + 0.055) / 1.055) ** 2.4 for c in color]
    return 0.2126 * linear[0] + 0.7152 * linear[1] + 0.0722 * linear[2]


def picture(browser, element):
    """Takes up to 24 pixels of the element's left end, or the middle of a line, at double size."""
    x, y, width, height = browser.run(f"""{{
      const box = {element}.getBoundingClientRect();
      [box.x + scrollX, box.y + scrollY, box.width, box.height]
    }}""")
    if height < 1:
        x, y, height = x + width / 2, y - 2, 4
    clip = {"x": x, "y": y, "width": min(width, 24), "height": height, "scale": 2}
    return brightnesses(base64.b64decode(browser.call("Page.captureScreenshot", clip=clip)["data"]))


def contrast(first, second):
    return max((max(a, b) + 0.05) / (min(a, b) + 0.05) for a, b in zip(first, second))


def matches(browser, selector):
    every = f"document.querySelectorAll({json.dumps(selector)})"
    count = browser.run(f"{every}.length")
    assert count > 0, f"nothing matches {selector}"
    return [f"{every}[{index}]" for index in range(count)]


def expect_contrast(browser, selector, least):
    """Compares the screen with and without each match, so it's true to what's really painted."""
    for element in matches(browser, selector):
        shown = picture(browser, element)
        browser.run(f"{element}.style.visibility = 'hidden'")
        found = contrast(shown, picture(browser, element))
        browser.run(f"{element}.style.visibility = ''")
        assert found >= least, f"{element} has a contrast of {found:.1f}, and needs {least}"


def open_in_theme(browser, query, theme):
    browser.open(site + query)
    browser.call("Emulation.setDeviceMetricsOverride", width=1280, height=900, deviceScaleFactor=1, mobile=False)
    media = {"forced-colors": "active", "prefers-color-scheme": theme, "prefers-reduced-motion": "reduce"}
    browser.call("Emulation.setEmulatedMedia", features=[{"name": k, "value": v} for k, v in media.items()])


def kick(browser, place, heights):
    browser.click(f"[role=tab]:nth-child({place})")
    for height in heights:
        kicks = browser.run(KICKS)
        browser.run(f"""{{
          const slider = document.querySelector("[type=range]");
          slider.value = {height};
          slider.dispatchEvent(new Event("input", {{ bubbles: true }}));
        }}""")
        browser.click("#kick")
        browser.expect(KICKS, kicks + 1)
        browser.expect("document.querySelector('#kick').ariaDisabled == 'true'", False)


def expect_readable_slate(browser):
    expect_contrast(browser, ".slate :is(h2, h3, p, b, small, text)", 4.5)
    expect_contrast(browser, ".slate :is(circle, path:not(.grid), rect:not(.tiring))", 3)


def expect_readable_pips(browser, card):
    """The kinds have to differ in how much of them is inked, and so not just in hue."""
    kinds = [f"{card} .pips {kind}" for kind in [".used", ":not(.used, .tiring)", ".tiring:not(.used)"]]
    pictures = [picture(browser, matches(browser, kind)[0]) for kind in kinds]
    for first, second in itertools.combinations(pictures, 2):
        assert abs(sum(first) / len(first) - sum(second) / len(second)) > 0.1, f"{card}'s pips look alike"


def check_evening(browser):
    expect_readable_slate(browser)
    kick(browser, 2, [90])
    expect_readable_pips(browser, "[aria-selected=true]")
    kick(browser, 1, [84, 90, 100, 95])
    assert [len(matches(browser, it)) for it in [".mark.hit", ".mark:not(.hit)"]] == [1, 3]
    expect_readable_slate(browser)

    tuva = "[role=tab]:nth-child(2)"
    kinds = [".used", ":not(.used, .tiring)", ".tiring"]
    assert [len(matches(browser, f"{tuva} .pips {kind}")) for kind in kinds] == [1, 1, 6]
    expect_readable_pips(browser, tuva)
    expect_contrast(browser, ".pips i", 3)

    # The results draw with backgrounds too, as the pips do. These only have to show.
    browser.finish_evening()
    expect_contrast(browser, ".score :is(.earned, .misjudged)", 1.5)


def check_second_night(browser):
    kick(browser, 1, [80, 110])
    browser.set_heights(3)
    browser.start_show()
    for _ in range(2):
        browser.click(".program button")
    kick(browser, 1, [100])
    browser.set_heights(1)
    browser.click("[role=tab]")
    browser.click("[aria-label='Lower the hat']")  # Its line would hide the show's.
    expect_readable_slate(browser)


for theme in ["light", "dark"]:
    with new_profile() as profile, Browser(profile) as browser:
        for query, check in [("?troupe=1", check_evening), ("?tour=1", check_second_night)]:
            open_in_theme(browser, query, theme)
            check(browser)
