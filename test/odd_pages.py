#!/usr/bin/env python3
"""The built program, $PROGRAM, can store pages of every shape and kind, up to the largest strip.

No proof says that the search for a strip's colors succeeds, so this looks for a page that stops it.
A number of seeds may be given, for a longer search.
"""
import random
import sys

sys.dont_write_bytecode = True
from common import output, pam_header, ppm_header, write

SEEDS = int(sys.argv[1]) if len(sys.argv) > 1 else 150


def check(width, height, colors, ink, tolerance, strip_rows):
    """Returns the page, once the ink has come back exactly."""
    write("odd.pam", pam_header(width, height), ink)
    coded = output(f"encode - odd.pam -t {tolerance} --strip-rows {strip_rows} -o -",
                   ppm_header(width, height) + colors)
    assert output("decode - --layer ink -o -", coded) == pam_header(width, height) + ink
    return output("decode - -o -", coded)[-len(colors):]


def any_paint(rng):
    """A level for each place: a flat, a gradient, a glow, stripes or grain, often cut off at 0 or 255."""
    base, slope = rng.randrange(-40, 296), rng.choice([0, 0.02, 0.3, 1, 7, 60]) * rng.choice([-1, 1])
    far = rng.choice([30, 300, 30_000])
    left, top, lean, period = rng.uniform(-far, far), rng.uniform(-far, far), rng.uniform(-2, 2), rng.randrange(2, 40)
    shape = rng.choice([
        lambda x, y: y + lean * x,
        lambda x, y: ((x - left) ** 2 + (y - top) ** 2) ** 0.5 - (left ** 2 + top ** 2) ** 0.5,
        lambda x, y: (x + y) % period,
        lambda x, y: rng.randrange(period),
    ])
    return lambda x, y: min(max(round(base + slope * shape(x, y)), 0), 255)


def any_layer(rng, width, height, channels):
    """Slanted boxes of paint, one over another, on a layer that starts as zeros."""
    layer = bytearray(channels * width * height)
    for _ in range(rng.randrange(6)):
        paints = [any_paint(rng)] * channels if rng.randrange(2) else [any_paint(rng) for _ in range(channels)]
        left, size, slant = rng.randrange(-width, width), rng.choice([1, 3, 14, width]), rng.uniform(-2, 2)
        for y in range(rng.randrange(height), height):
            start = round(left + slant * y)
            for x in range(max(start, 0), min(start + size, width)):
                at = channels * (y * width + x)
                layer[at:at + channels] = [paint(x, y) for paint in paints]
    return bytes(layer)


for seed in range(SEEDS):
    rng = random.Random(seed)
    width, height = rng.choice([1, 2, 15, 17, 63, 64, 65, 129, 200]), rng.choice([1, 2, 7, 9, 33, 70])
    colors, ink = any_layer(rng, width, height, 3), any_layer(rng, width, height, 4)
    if set(ink[3::4]) == {255}:
        ink = ink[:-1] + b"\xfe"  # Ink that would hide every color is refused.
    tolerance = rng.choice([0, 1, 2, 2, 5, 20, 127, 128, 255])
    try:
        page = check(width, height, colors, ink, tolerance, rng.choice([1, 5, 8, 256]))
        for at, level in enumerate(page):
            over, alpha = ink[at // 3 * 4 + at % 3], ink[at // 3 * 4 + 3]
            assert abs(level - round((over * alpha + colors[at] * (255 - alpha)) / 255)) <= tolerance
    except Exception:
        print(f"seed {seed} failed")
        raise

# The widest and tallest strip: slanted bands of flats and gradients, with grain in the last columns.
WIDTH, HEIGHT = 65_535, 1_024
rng = random.Random(0)
bands = bytes(level for x in range(WIDTH + HEIGHT) for level in [x // 900, x % 900 // 4 * (x // 900 % 2), 77])
colors = b"".join(bands[3 * y:][:3 * (WIDTH - 20)] + rng.randbytes(60) for y in range(HEIGHT))
assert check(WIDTH, HEIGHT, colors, bytes(4 * WIDTH * HEIGHT), 0, HEIGHT) == colors
