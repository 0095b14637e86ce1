#!/usr/bin/env python3
"""Checks what the player sees in a high-contrast theme, where the browser replaces backgrounds.

To run just this, run `stet build --dev`, and set SITE to site/tmp/site.
"""

import math
import time
import unittest

from support.chromium import open_tab
from support.screenshots import Screenshot


def use_forced_colors(tab, scheme):
    settings = {
        "forced-colors": "active",
        "prefers-color-scheme": scheme,
        "prefers-reduced-motion": "reduce",
    }
    features = [{"name": name, "value": value} for name, value in settings.items()]
    tab.call("Emulation.setEmulatedMedia", features=features)


def resize(tab, width, height):
    size = {"width": width, "height": height, "deviceScaleFactor": 1, "mobile": False}
    tab.call("Emulation.setDeviceMetricsOverride", **size)


def picture_of(tab, name):
    time.sleep(0.2)
    tab.screenshot(name)
    return Screenshot(name, board=None)


def bars_seen(tab, picture):
    """For each friend, whether each bar stands out from the inside of its battery."""
    friends = []
    for number, (left, _, _, _) in enumerate(tab.boxes(".battery"), 1):
        bars = tab.boxes(f"[role=tab]:nth-child({number}) .battery i")
        row = bars[0][1] + bars[0][3] / 2
        ground = picture.color_at(left + 2, row)
        colors = [picture.color_at(x + width / 2, row) for x, _, width, _ in bars]
        friends.append([math.dist(color, ground) > 150 for color in colors])
    return friends


def choose(tab, number):
    tab.click(f"[role=tab]:nth-child({number})")


def ask(tab, times):
    for _ in range(times):
        tab.click("[aria-label='clock 1']")
        tab.click("[role=menuitem]")


class ForcedColors(unittest.TestCase):
    def setUp(self):
        self.tab = tab = self.enterContext(open_tab())
        resize(tab, 1280, 800)
        tab.visit("/?square=1")
        tab.click(".night:nth-child(2)")
        ask(tab, 2)

        # Otto is the last to write, at 11:56:12.
        tab.wait_for("[role=tab]:nth-child(4) .unread")
        choose(tab, 2)

    def check_batteries(self, bars_left, name):
        expected = [[bar < left for bar in range(6)] for left in bars_left]
        for scheme in ("dark", "light"):
            use_forced_colors(self.tab, scheme)
            picture = picture_of(self.tab, f"{name}-{scheme}")
            self.assertEqual(bars_seen(self.tab, picture), expected, f"{name}-{scheme}")

    def test_each_battery_shows_the_bars_that_it_has_left(self):
        self.check_batteries([4, 6, 6, 6], "contrast")

        # So does one that's low or dead, whoever is chosen.
        ask(self.tab, 5)
        choose(self.tab, 3)
        ask(self.tab, 6)
        for width, height in [(1280, 800), (360, 640)]:
            resize(self.tab, width, height)
            for chosen in range(1, 5):
                choose(self.tab, chosen)
                self.check_batteries([4, 1, 0, 6], f"contrast-{width}-{chosen}")


if __name__ == "__main__":
    unittest.main()
