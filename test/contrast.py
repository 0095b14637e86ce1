#!/usr/bin/env python3
"""Checks what the player sees in a high-contrast theme, where the browser replaces backgrounds.

To run just this, run `stet build --dev`, and set SITE to site/tmp/site.
"""

import math
import time
import unittest

from support.chromium import open_tab
from support.screenshots import Screenshot


def use_forced_colors(tab, scheme):
    settings = {
        "forced-colors": "active",
        "prefers-color-scheme": scheme,
        "prefers-reduced-motion": "reduce",
    }
    features = [{"name": name, "value": value} for name, value in settings.items()]
    tab.call("Emulation.setEmulatedMedia", features=features)


def resize(tab, width, height):
    size = {"width": width, "height": height, "deviceScaleFactor": 1, "mobile": False}
    tab.call("Emulation.setDeviceMetricsOverride", **size)


def picture_of(tab, name):
    time.sleep(0.2)
    tab.screenshot(name)
    return Screenshot(name, board=None)


def bars_seen(tab, picture):
    """For each friend, whether each bar stands out from the inside of its battery."""
    friends = []
    for number, (left, _, _, _) in enumerate(tab.boxes(".battery"), 1):
        bars = tab.boxes(f"[role=tab]:nth-child({number}) .battery i")
        row = bars[0][1] + bars[0][3] / 2
        ground = picture.color_at(left + 2, row)
        colors = [picture.color_at(x + width / 2, row) for x, _, width, _ in bars]
        friends.append([math.dist(color, ground) > 150 for color in colors])
    return friends


class ForcedColors(unittest.TestCase):
    @classmethod
    def setUpClass(cls):
        cls.tab = tab = cls.enterClassContext(open_tab())
        resize(tab, 1280, 800)
        tab.visit("/?square=1")
        tab.click(".night:nth-child(2)")
        for _ in range(2):
            tab.click("[aria-label='clock 1']")
            tab.click("[role=menuitem]")

        # Otto is the last to write, at 11:56:12.
        tab.wait_for("[role=tab]:nth-child(4) .unread")

    def test_each_battery_shows_the_bars_that_it_has_left(self):
        self.tab.click("[role=tab]:nth-child(2)")
        for scheme in ("dark", "light"):
            use_forced_colors(self.tab, scheme)
            seen = bars_seen(self.tab, picture_of(self.tab, f"contrast-{scheme}"))
            self.assertEqual(seen, [[True] * 4 + [False] * 2] + [[True] * 6] * 3, scheme)


if __name__ == "__main__":
    unittest.main()
