#!/usr/bin/env python3
"""Checks what the player really sees in square 1. The page tests read only the markup, so they'd
pass if a style hid the shading, or a landmark had another's drawing.

To run just this, run it from the project's top. The pictures are left in tmp/screenshots.
"""

import itertools
import math
import statistics
import unittest

from support.screenshots import Screenshot, count_like, evaluate
from support.square_one import BOARD, FRIENDS, LANDMARKS, SIGN, looks_like

STONES = [(x, y) for y in range(31) for x in range(49)]
HOME, MIAS_STONE, MIAS_PINK = (28, 10), (9, 15), FRIENDS["mia"]


def can_see(stone, wanted, steps):
    return any(noun == wanted and math.dist(stone, spot) <= steps for noun, spot in LANDMARKS)


def is_covered(stone):
    """Whether a landmark, or the YOU sign and its ring, may be drawn over its tint."""
    x, y = stone
    if abs(x - HOME[0]) <= 3 and -4 <= y - HOME[1] <= 3:
        return True
    return any(abs(x - column) <= 1 and -2 <= y - row <= 1 for _, (column, row) in LANDMARKS)


def has_dot(stone, picture):
    return count_like(MIAS_PINK, picture.around(stone, 1), within=30) > 0


def has_plain_dot(stone, picture, width):
    """Whether it has a dot that's this many units wide, with a dark rim all round."""
    ring = [(math.cos(turn * math.tau / 8), math.sin(turn * math.tau / 8)) for turn in range(8)]
    inside = [picture.near(stone, x * width * 0.4, y * width * 0.4) for x, y in ring]
    rim = [picture.near(stone, x * width * 0.62, y * width * 0.62) for x, y in ring]
    return count_like(MIAS_PINK, inside, within=30) == 8 and count_like("#15132b", rim, 30) == 8


def shading_of(stone, bare, shaded):
    """Goes by whether the stone has changed, how red it is, and whether it has a dot."""
    pairs = zip(bare.around(stone, 4), shaded.around(stone, 4))
    tint = statistics.median((after[0] - before[0]) / (256 - before[0]) for before, after in pairs)
    is_dotted = has_dot(stone, shaded)
    patch = shaded.corners(stone) if is_dotted else shaded.around(stone, 4)
    red = statistics.median(color[0] for color in patch)
    if abs(tint) < 0.02 and not is_dotted:
        return "none"
    if 80 < red < 110 and not is_dotted:
        return "pale"
    if red > 115 and is_dotted:
        return "bright"
    return f"a red of {red}, with {'a' if is_dotted else 'no'} dot"


def shading_for_mia(stone):
    """She has said "I can see a fountain and a pretzel stand", and now "I can see a clock"."""
    if not can_see(stone, "clock", 13):
        return "none"
    fits_both = can_see(stone, "fountain", 10) and can_see(stone, "pretzel stand", 8)
    is_open = all(math.dist(stone, spot) > 1 for _, spot in LANDMARKS)
    return "bright" if fits_both and is_open and math.dist(stone, HOME) > 2 else "pale"


class OnADesktop(unittest.TestCase):
    width, height, pixel_ratio = 1280, 800, 1.0

    @classmethod
    def setUpClass(cls):
        # Jonas's last message shades only the player's fountain, which leaves the rest bare.
        board, cls.batteries = evaluate(
            "tab = start_game()",
            "tab.set_reduced_motion(true)",
            f"tab.resize({cls.width}, {cls.height}, pixel_ratio: {cls.pixel_ratio})",
            "player.lead_jonas_home(tab)",
            'tab.hover(css(".time"))',
            f'tab.screenshot("bare-{cls.width}")',
            'open_thread(tab, "Mia")',
            f'tab.screenshot("shaded-{cls.width}")',
            f'({BOARD}, tab.bounding_boxes(css(".battery")))',
        )
        cls.bare = Screenshot(f"bare-{cls.width}", board, cls.pixel_ratio)
        cls.shaded = Screenshot(f"shaded-{cls.width}", board, cls.pixel_ratio)

    def test_the_senders_stone_is_bright(self):
        self.assertEqual(shading_of(MIAS_STONE, self.bare, self.shaded), "bright")

    def test_each_stone_is_shaded_as_the_messages_say(self):
        in_view = [stone for stone in STONES if not is_covered(stone)]
        self.assertEqual({shading_for_mia(stone) for stone in in_view}, {"none", "pale", "bright"})
        for stone in in_view:
            seen = shading_of(stone, self.bare, self.shaded)
            self.assertEqual(seen, shading_for_mia(stone), stone)

    def test_the_shading_has_a_bright_outline(self):
        edges = [
            (x, y)
            for x, y in STONES
            if shading_for_mia((x, y)) == "pale" and shading_for_mia((x - 1, y)) == "none"
            if not is_covered((x, y)) and not is_covered((x - 1, y))
        ]
        self.assertGreater(len(edges), 5)
        for stone in edges:
            reds = [self.shaded.near(stone, -across, 0)[0] for across in range(14, 20)]
            self.assertGreater(max(reds), 170, stone)

    def test_nothing_hides_a_bright_dot(self):
        bright_dots = [stone for stone in STONES if shading_for_mia(stone) == "bright"]
        self.assertTrue(any(map(is_covered, bright_dots)))
        self.assertEqual([stone for stone in bright_dots if not has_dot(stone, self.shaded)], [])

    def test_each_landmark_looks_like_what_messages_call_it(self):
        self.assertEqual(len(LANDMARKS), 28)
        for noun, stone in LANDMARKS:
            self.assertEqual(looks_like(stone, self.shaded), [noun], stone)

    def test_three_replies_have_put_out_three_of_jonass_bars(self):
        counts = []
        for left, top, width, height in self.batteries:
            inside = [left + step / 4 for step in range(9, int(width * 4) - 9)]
            is_lit = [min(self.shaded.color_at(x, top + height / 2)) > 170 for x in inside]
            counts.append(sum(lit for lit, _ in itertools.groupby(is_lit)))
        self.assertEqual(counts, [6, 3, 6, 6])


class OnAPhone(OnADesktop):
    width, height, pixel_ratio = 360, 640, 3.0

    def test_a_dot_is_plain_even_against_a_landmark(self):
        bright_dots = [stone for stone in STONES if shading_for_mia(stone) == "bright"]
        faint = [stone for stone in bright_dots if not has_plain_dot(stone, self.shaded, 10)]
        self.assertEqual(faint, SIGN)


class LaterInTheNight(unittest.TestCase):
    def test_someone_under_a_trees_boughs_has_a_dot(self):
        board, stone = evaluate(
            "tab = start_game()",
            "tab.set_reduced_motion(true)",
            "tab.resize(360, 640, pixel_ratio: 3.0)",
            'send(tab, "fir tree")',
            "wait(12s)",
            'tab.hover(css(".time"))',
            'tab.screenshot("under-tree")',
            "var played = Night.busy.new_game(1)",
            "_ = played.reply(0, :send(:tree))",
            "for _ in 0..12 { played.tick() }",
            f"({BOARD}, (played.friends[0].spot().x, played.friends[0].spot().y))",
        )
        self.assertEqual(stone, (6, 11))
        self.assertTrue(has_dot(stone, Screenshot("under-tree", board, 3.0)))

    def test_the_parade_covers_just_the_stones_that_it_blocks_and_hides_no_dot(self):
        board, bright_dots = evaluate(
            'tab = start_game("A quiet one")',
            "tab.set_reduced_motion(true)",
            'tab.hover(css(".time"))',
            "wait(39s)",
            'tab.screenshot("before-parade")',
            "wait(11s)",
            'tab.screenshot("parade")',
            "wait(16s)",
            'tab.screenshot("parade-on-dots")',
            f'({BOARD}, player.bright_dots(tab))',
        )
        before, during = Screenshot("before-parade", board), Screenshot("parade", board)

        def has_changed(stone):
            changes = map(math.dist, before.around(stone, 4), during.around(stone, 4))
            return statistics.median(changes) > 15

        blocked = [(x, y) for y in range(11) for x in (23, 24, 25)]
        self.assertEqual([stone for stone in STONES if has_changed(stone)], blocked)

        # By now its head is at row 26.
        later = Screenshot("parade-on-dots", board)
        self.assertIn((24, 23), bright_dots)
        self.assertEqual([stone for stone in bright_dots if not has_dot(stone, later)], [])

    def test_midnight_shows_a_friend_and_her_path(self):
        board, path = evaluate(
            'tab = start_game("A quiet one")',
            "player.win_quiet_night(tab)",
            # She ends on Jonas's stone, which goes to whoever is chosen.
            'open_thread(tab, "Mia")',
            'tab.hover(css(".time"))',
            'tab.screenshot("midnight")',
            'path = player.stones(tab, "#trail-mia .trail")',
            'tab.type("Time", "0")',
            'tab.screenshot("rewound")',
            f"({BOARD}, path)",
        )
        midnight = Screenshot("midnight", board)
        self.assertGreater(len(path), 10)
        for stone in path:
            self.assertGreater(count_like(MIAS_PINK, midnight.around(stone, 9)), 20, stone)

        # She fills most of her stone, where the ring that marks her start takes a fifth.
        start = Screenshot("rewound", board).around(path[0], 9)
        self.assertGreater(count_like(MIAS_PINK, start, within=60), len(start) / 2)


if __name__ == "__main__":
    unittest.main()
