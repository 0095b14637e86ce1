"""The landmarks, the friends and the sign of square 1, and how to know each in a screenshot."""

from support.screenshots import count_like, evaluate

BOARD = 'tab.bounding_box(css(".board"))'

# Where the rules have each landmark, by the word that messages use for it.
LANDMARKS = evaluate(
    "Night.busy.new_game(1).square.landmarks.map(one => (one.kind.noun, (one.spot.x, one.spot.y)))"
)

# Each friend's color, in the order of their tabs.
FRIENDS = {
    "mia": "#ff8fb8",
    "jonas": "#62d0ff",
    "priya": "#a5e86c",
    "otto": "#ffa057",
    "zoe": "#c3a2ff",
    "sam": "#5eead4",
}

# The stones that the YOU sign is drawn over, row by row.
SIGN = [(x, y) for y in (6, 7) for x in (27, 28, 29)]

TELLTALE_COLORS = {
    "fountain": "#2f9be0",  # the water
    "clock": "#8f9bd6",  # the rim and the post
    "pretzel stand": "#f0a64f",  # the pretzel
    "statue": "#e6e9f7",  # the marble
    "fir tree": "#2fae72",  # the needles
    "carousel": "#e6495f",  # the roof
    "balloon cart": "#ff74c0",  # two of the balloons
}


def looks_like(stone, picture):
    patch = picture.around(stone, 30)
    return [noun for noun, color in TELLTALE_COLORS.items() if count_like(color, patch) > 200]
