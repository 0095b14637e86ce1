#!/usr/bin/env python3
"""Checks that everyone's marks leave the word on the YOU sign readable."""

import unittest

from support.screenshots import Screenshot, evaluate
from support.square_one import BOARD


def word_on_sign(picture, box):
    """Whether each point of the word's box is more like ink than gold."""
    left, top, width, height = box
    return [
        sum(picture.color_at(left + width * across / 60, top + height * down / 20)[:2]) < 300
        for down in range(20)
        for across in range(60)
    ]


class Sign(unittest.TestCase):
    def test_the_word_can_be_read_under_the_marks(self):
        for width, height, pixel_ratio in [(1280, 800, 1.0), (360, 640, 2.0), (640, 360, 2.0)]:
            board, box = evaluate(
                'tab = start_game("Everyone came")',
                "tab.set_reduced_motion(true)",
                f"tab.resize({width}, {height}, pixel_ratio: {pixel_ratio})",
                'tab.hover(css(".time"))',
                "wait(20s)",
                # Jonas has no dots on the sign.
                'tab.press("2"); tab.screenshot("sign-bare")',
                'tab.press("1"); tab.press("e"); tab.screenshot("sign-marked")',
                f'({BOARD}, tab.bounding_box(css(".you text")))',
            )
            bare, marked = (
                word_on_sign(Screenshot(name, board, pixel_ratio), box)
                for name in ("sign-bare", "sign-marked")
            )
            letters = [after for before, after in zip(bare, marked) if before]
            gaps = [not after for before, after in zip(bare, marked) if not before]
            self.assertGreater(len(letters), 150, width)

            # Marks of the full size leave less than 80% of the letters.
            self.assertGreater(sum(letters) / len(letters), 0.85, width)
            self.assertGreater(sum(gaps) / len(gaps), 0.85, width)


if __name__ == "__main__":
    unittest.main()
