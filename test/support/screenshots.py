"""Takes screenshots and reads their pixels, which a page test can do only in a canvas."""

import ast
import json
import re
import struct
import subprocess
import zlib
from collections import Counter
from pathlib import Path


def evaluate(*steps):
    """Runs steps of a page test, and returns the last one's value. A box comes back as a tuple."""
    command = ["stet", "eval", "site/src/app.stet", "--json", "--for", "4m"]
    lines = "import ./rules/night { Night }\n" + "; ".join(steps)
    run = subprocess.run(command, input=lines, capture_output=True, text=True)
    assert run.returncode == 0, run.stdout + run.stderr
    [case] = json.loads(run.stdout)["lines"][-1]["cases"]
    assert case["ending"] == "finished", case
    box = r"BoundingBox { x: (\S+), y: (\S+), width: (\S+), height: (\S+) }"
    return ast.literal_eval(re.sub(box, r"(\1, \2, \3, \4)", case["results"][-1]))


def paeth(left, above, corner):
    if above == corner:
        return left
    guess = left + above - corner
    nearer = left if abs(guess - left) <= abs(guess - above) else above
    return nearer if abs(guess - nearer) <= abs(guess - corner) else corner


PNG_FILTERS = [
    lambda left, above, corner: 0,
    lambda left, above, corner: left,
    lambda left, above, corner: above,
    lambda left, above, corner: (left + above) // 2,
    paeth,
]


def read_png(path):
    """Yields the rows, with three bytes for each pixel."""
    data = path.read_bytes()
    width, height, *layout = struct.unpack(">IIBBBBB", data[16:29])
    assert layout == [8, 2, 0, 0, 0], "only plain 8-bit RGB is read"
    packed, at = b"", 8
    while at < len(data):
        size, name = struct.unpack(">I4s", data[at : at + 8])
        if name == b"IDAT":
            packed += data[at + 8 : at + 8 + size]
        at += size + 12

    # Each row gets a black pixel in front, so that the first real one has a neighbor.
    filtered, stride = zlib.decompress(packed), 1 + 3 * width
    above = bytes(3 + 3 * width)
    for start in range(0, height * stride, stride):
        predict = PNG_FILTERS[filtered[start]]
        row = bytearray(3) + filtered[start + 1 : start + stride]
        for at in range(3, len(row)):
            row[at] = (row[at] + predict(row[at - 3], above[at], above[at - 3])) % 256
        yield row[3:]
        above = row


class Screenshot:
    """What `tab.screenshot(name)` saved. `board` is the box of the square's picture."""

    def __init__(self, name, board, pixel_ratio=1.0):
        self.rows, self.unread_rows = [], read_png(Path(f"tmp/screenshots/{name}.png"))
        self.board = board
        self.pixel_ratio = pixel_ratio

    def color_at(self, x, y):
        row, at = int(y * self.pixel_ratio), 3 * int(x * self.pixel_ratio)
        while len(self.rows) <= row:
            self.rows.append(next(self.unread_rows))
        return tuple(self.rows[row][at : at + 3])

    def near(self, stone, across, down):
        """The color at this many units from the middle of a stone, which is 20 units wide."""
        left, top, width, _ = self.board
        unit = width / 1080
        x, y = 60 + 20 * stone[0], 90 + 20 * stone[1]
        return self.color_at(left + (x + across) * unit, top + (y + down) * unit)

    def around(self, stone, radius):
        """The colors of a square patch in the middle of a stone."""
        offsets = range(-radius, radius + 1)
        return [self.near(stone, across, down) for down in offsets for across in offsets]

    def corners(self, stone):
        return [self.near(stone, across, down) for down in (-7, 7) for across in (-7, 7)]


def count_like(wanted, colors, within=6):
    """How many of the colors are hard to tell from one such as "#ff8fb8"."""
    channels = bytes.fromhex(wanted[1:])
    return sum(
        count
        for color, count in Counter(colors).items()
        if all(abs(a - b) <= within for a, b in zip(color, channels))
    )
