#!/usr/bin/env python3
"""Checks what the player really sees of everyone's marks, as pictures.py does for the shading."""

import json
import math
import unittest

from support.screenshots import Screenshot, count_like, evaluate
from support.square_one import BOARD, FRIENDS, LANDMARKS, SIGN, looks_like


class EveryoneOnADesktop(unittest.TestCase):
    """All six have written, and each in turn is chosen."""

    width, height, pixel_ratio = 1280, 800, 1.0

    @classmethod
    def setUpClass(cls):
        board, marks, small_marks = evaluate(
            'tab = start_game("Everyone came")',
            "tab.set_reduced_motion(true)",
            f"tab.resize({cls.width}, {cls.height}, pixel_ratio: {cls.pixel_ratio})",
            'tab.hover(css(".time"))',
            "wait(20s)",
            'tab.press("e")',
            *(
                f'tab.press("{number}"); tab.screenshot("{name}-{cls.width}")'
                for number, name in enumerate(FRIENDS, 1)
            ),
            f"names = {json.dumps(list(FRIENDS))}",
            'marks = names.map(name => stones(tab, "#marks-{name} .mark"))',
            f'({BOARD}, marks, names.map(name => stones(tab, "#marks-{{name}} .small-mark")))',
        )
        cls.marks = dict(zip(FRIENDS, marks))
        cls.small_marks = dict(zip(FRIENDS, small_marks))
        cls.pictures = {
            name: Screenshot(f"{name}-{cls.width}", board, cls.pixel_ratio) for name in FRIENDS
        }

    def test_every_mark_shows_and_just_the_chosen_friends_are_large(self):
        for chosen, picture in self.pictures.items():
            for name, color in FRIENDS.items():
                self.assertGreater(len(self.marks[name]), 100)

                # To save time, only the first picture is read in full.
                for stone in self.marks[name][:: 1 if chosen == "mia" else 9]:
                    area = count_like(color, picture.around(stone, 9), within=24)
                    self.assertGreater(area, 50 if name == chosen else 6, (chosen, name, stone))

                    # A landmark may have some of the same color.
                    if name != chosen and all(math.dist(stone, at) > 2.5 for _, at in LANDMARKS):
                        self.assertLess(area, 45, (chosen, name, stone))

    def test_just_the_marks_on_the_sign_are_small_and_they_show_too(self):
        self.assertEqual([self.small_marks["mia"], self.small_marks["otto"]], [SIGN, SIGN])
        for name, color in FRIENDS.items():
            self.assertFalse(set(self.marks[name]) & set(SIGN))
            self.assertLessEqual(set(self.small_marks[name]), set(SIGN))
            for chosen, picture in self.pictures.items():
                for stone in self.small_marks[name]:
                    area = count_like(color, picture.around(stone, 9), within=24)
                    self.assertGreater(area, 8 if name == chosen else 0, (chosen, name, stone))

    def test_the_landmarks_can_still_be_told_apart(self):
        for picture in self.pictures.values():
            for noun, stone in LANDMARKS:
                self.assertEqual(looks_like(stone, picture), [noun], stone)


class EveryoneOnAPhone(EveryoneOnADesktop):
    width, height, pixel_ratio = 360, 640, 2.0


class Hollow(unittest.TestCase):
    def test_a_hollow_mark_has_a_hole_whether_or_not_its_friend_is_chosen(self):
        board, marks = evaluate(
            "tab = start_game()",
            "tab.set_reduced_motion(true)",
            "tab.resize(360, 640, pixel_ratio: 3.0)",
            'tab.press("e")',
            'send(tab, "clock")',
            'tab.hover(css(".time"))',
            "wait(4s)",
            'tab.screenshot("hollow-chosen")',
            'tab.press("2")',
            'tab.screenshot("hollow-other")',
            f'({BOARD}, stones(tab, "#marks-mia .mark"))',
        )
        self.assertEqual(len(marks), 24)
        for name, middle, radius in [("hollow-chosen", -3.3, 4), ("hollow-other", 6.7, 3)]:
            picture = Screenshot(name, board, 3.0)
            for stone in marks:
                ring = [picture.near(stone, middle + side, middle) for side in (-radius, radius)]
                self.assertEqual(count_like(FRIENDS["mia"], ring, within=90), 2, (name, stone))
                self.assertLess(max(picture.near(stone, middle, middle)), 90, (name, stone))


if __name__ == "__main__":
    unittest.main()
