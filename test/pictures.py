#!/usr/bin/env python3
"""Checks what the player really sees in square 1. The page tests read only the markup, so they'd
pass if a style hid the shading, or a landmark had another's drawing.

To run just this, run it from the project's top. The pictures are left in tmp/screenshots.
"""

import itertools
import math
import statistics
import unittest

from support.screenshots import Screenshot, count_like, evaluate

STONES = [(x, y) for y in range(31) for x in range(49)]
HOME, MIAS_STONE, MIAS_PINK = (28, 10), (9, 15), "#ff8fb8"
BOARD = 'tab.bounding_box(css(".board"))'

# Where the rules have each landmark, by the word that messages use for it.
LANDMARKS = evaluate(
    "Night.busy.new_game(1).square.landmarks.map(one => (one.kind.noun, (one.spot.x, one.spot.y)))"
)

TELLTALE_COLORS = {
    "fountain": "#2f9be0",  # the water
    "clock": "#8f9bd6",  # the rim and the post
    "pretzel stand": "#f0a64f",  # the pretzel
    "statue": "#e6e9f7",  # the marble
    "fir tree": "#2fae72",  # the needles
    "carousel": "#e6495f",  # the roof
    "balloon cart": "#ff74c0",  # two of the balloons
}


def can_see(stone, wanted, steps):
    return any(noun == wanted and math.dist(stone, spot) <= steps for noun, spot in LANDMARKS)


def is_covered(stone):
    """Whether a landmark, or the YOU sign and its ring, may be drawn over its tint."""
    x, y = stone
    if abs(x - HOME[0]) <= 3 and -4 <= y - HOME[1] <= 3:
        return True
    return any(abs(x - column) <= 1 and -2 <= y - row <= 1 for _, (column, row) in LANDMARKS)


def has_dot(stone, picture):
    return count_like(MIAS_PINK, picture.around(stone, 1), within=30) > 0


def shading_of(stone, bare, shaded):
    """Goes by how much nearer to pink the stone has become, and whether it has a dot."""
    pairs = zip(bare.around(stone, 4), shaded.around(stone, 4))
    tint = statistics.median((after[0] - before[0]) / (256 - before[0]) for before, after in pairs)
    is_dotted = has_dot(stone, shaded)
    if abs(tint) < 0.02 and not is_dotted:
        return "none"
    if 0.1 < tint < 0.25 and not is_dotted:
        return "pale"
    if tint > 0.3 and is_dotted:
        return "bright"
    return f"a tint of {tint:.2f}, with {'a' if is_dotted else 'no'} dot"


def shading_for_mia(stone):
    """She has said "I can see a fountain and a pretzel stand", and now "I can see a clock"."""
    if not can_see(stone, "clock", 13):
        return "none"
    fits_both = can_see(stone, "fountain", 10) and can_see(stone, "pretzel stand", 8)
    is_open = all(math.dist(stone, spot) > 1 for _, spot in LANDMARKS)
    return "bright" if fits_both and is_open and math.dist(stone, HOME) > 2 else "pale"


class OnADesktop(unittest.TestCase):
    width, height, pixel_ratio = 1280, 800, 1.0

    @classmethod
    def setUpClass(cls):
        # Jonas's last message shades only the player's fountain, which leaves the rest bare.
        board, cls.batteries = evaluate(
            "tab = start_game()",
            "tab.set_reduced_motion(true)",
            f"tab.resize({cls.width}, {cls.height}, pixel_ratio: {cls.pixel_ratio})",
            "player.lead_jonas_home(tab)",
            'tab.hover(css(".time"))',
            f'tab.screenshot("bare-{cls.width}")',
            'open_thread(tab, "Mia")',
            f'tab.screenshot("shaded-{cls.width}")',
            f'({BOARD}, tab.bounding_boxes(css(".battery")))',
        )
        cls.bare = Screenshot(f"bare-{cls.width}", board, cls.pixel_ratio)
        cls.shaded = Screenshot(f"shaded-{cls.width}", board, cls.pixel_ratio)

    def test_the_senders_stone_is_bright(self):
        self.assertEqual(shading_of(MIAS_STONE, self.bare, self.shaded), "bright")

    def test_each_stone_is_shaded_as_the_messages_say(self):
        in_view = [stone for stone in STONES if not is_covered(stone)]
        self.assertEqual({shading_for_mia(stone) for stone in in_view}, {"none", "pale", "bright"})
        for stone in in_view:
            seen = shading_of(stone, self.bare, self.shaded)
            self.assertEqual(seen, shading_for_mia(stone), stone)

    def test_nothing_hides_a_bright_dot(self):
        bright = [stone for stone in STONES if shading_for_mia(stone) == "bright"]
        self.assertTrue(any(map(is_covered, bright)))
        self.assertEqual([stone for stone in bright if not has_dot(stone, self.shaded)], [])

    def test_each_landmark_looks_like_what_messages_call_it(self):
        self.assertEqual(len(LANDMARKS), 28)
        for noun, stone in LANDMARKS:
            patch = self.shaded.around(stone, 30)
            areas = {name: count_like(color, patch) for name, color in TELLTALE_COLORS.items()}
            self.assertEqual([name for name in areas if areas[name] > 200], [noun], (stone, areas))

    def test_three_replies_have_put_out_three_of_jonass_bars(self):
        counts = []
        for left, top, width, height in self.batteries:
            inside = [left + step / 4 for step in range(9, int(width * 4) - 9)]
            is_lit = [min(self.shaded.color_at(x, top + height / 2)) > 170 for x in inside]
            counts.append(sum(lit for lit, _ in itertools.groupby(is_lit)))
        self.assertEqual(counts, [6, 3, 6, 6])


class OnAPhone(OnADesktop):
    width, height, pixel_ratio = 360, 640, 3.0


class LaterInTheNight(unittest.TestCase):
    def test_someone_under_a_trees_boughs_has_a_dot(self):
        board, stone = evaluate(
            "tab = start_game()",
            "tab.set_reduced_motion(true)",
            "tab.resize(360, 640, pixel_ratio: 3.0)",
            'send(tab, "fir tree")',
            "wait(12s)",
            'tab.hover(css(".time"))',
            'tab.screenshot("under-tree")',
            "var played = Night.busy.new_game(1)",
            "_ = played.reply(0, :send(:tree))",
            "for _ in 0..12 { played.tick() }",
            f"({BOARD}, (played.friends[0].spot().x, played.friends[0].spot().y))",
        )
        self.assertEqual(stone, (6, 11))
        self.assertTrue(has_dot(stone, Screenshot("under-tree", board, 3.0)))

    def test_the_parade_covers_just_the_stones_that_it_blocks_and_hides_no_dot(self):
        board, bright = evaluate(
            'tab = start_game("A quiet one")',
            "tab.set_reduced_motion(true)",
            'tab.hover(css(".time"))',
            "wait(39s)",
            'tab.screenshot("before-parade")',
            "wait(11s)",
            'tab.screenshot("parade")',
            "wait(16s)",
            'tab.screenshot("parade-on-dots")',
            f'({BOARD}, player.stones(tab, "path.narrowed"))',
        )
        before, during = Screenshot("before-parade", board), Screenshot("parade", board)

        def has_changed(stone):
            changes = map(math.dist, before.around(stone, 4), during.around(stone, 4))
            return statistics.median(changes) > 15

        blocked = [(x, y) for y in range(11) for x in (23, 24, 25)]
        self.assertEqual([stone for stone in STONES if has_changed(stone)], blocked)

        # By now its head is at row 26.
        later = Screenshot("parade-on-dots", board)
        self.assertIn((24, 23), bright)
        self.assertEqual([stone for stone in bright if not has_dot(stone, later)], [])

    def test_midnight_shows_a_friend_and_her_path(self):
        board, path = evaluate(
            'tab = start_game("A quiet one")',
            "player.win_quiet_night(tab)",
            'tab.hover(css(".time"))',
            'tab.screenshot("midnight")',
            'path = player.stones(tab, "#trail-mia .trail")',
            'tab.type("Time", "0")',
            'tab.screenshot("rewound")',
            f"({BOARD}, path)",
        )
        midnight = Screenshot("midnight", board)
        self.assertGreater(len(path), 10)
        for stone in path:
            self.assertGreater(count_like(MIAS_PINK, midnight.around(stone, 9)), 20, stone)

        # She fills most of her stone, where the ring that marks her start takes a fifth.
        start = Screenshot("rewound", board).around(path[0], 9)
        self.assertGreater(count_like(MIAS_PINK, start, within=60), len(start) / 2)


if __name__ == "__main__":
    unittest.main()
