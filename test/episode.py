#!/usr/bin/env python3
"""Runs the built program, $PROGRAM, on the sample page and on an episode 100,000 rows tall.

The compositing here is written from the definition, and shares nothing with the program's.
"""
import filecmp
import os
import random
import subprocess
import sys
import time

sys.dont_write_bytecode = True
from common import draw_sample_page, output, ppm_header, read, start, write

WIDTH, HEIGHT, PAGES = 800, 2000, 50


def split(path, channels):
    data, size = read(path), WIDTH * HEIGHT * channels
    return data[:-size], data[-size:]


def worst_error(picture, page, top, rows):
    """Compares a decoded picture with those rows of the page, which repeats down the episode."""
    header = ppm_header(WIDTH, rows)
    assert picture.startswith(header) and len(picture) == len(header) + 3 * WIDTH * rows
    expected = (page + page)[3 * WIDTH * (top % HEIGHT):][:3 * WIDTH * rows]
    return max(abs(a - b) for a, b in set(zip(picture[len(header):], expected)))


draw_sample_page()
colors_header, colors = split("colors.ppm", 3)
ink_header, ink = split("ink.pam", 4)

rng = random.Random(1)
page, scribbled = bytearray(colors), bytearray(colors)
for at, alpha in enumerate(ink[3::4]):
    for channel in range(3 if alpha else 0):
        over, under = ink[4 * at + channel], colors[3 * at + channel]
        page[3 * at + channel] = round((over * alpha + under * (255 - alpha)) / 255)
        if alpha == 255:
            scribbled[3 * at + channel] = rng.randrange(256)

# The limits on size are about 1% above what the page takes, to catch a fit that gets worse.
for tolerance, max_color_bytes in [(0, 178_383), (1, 18_883), (4, 7_118), (8, 4_263), (2, 12_477)]:
    output(f"encode colors.ppm ink.pam -t {tolerance} -o page.cmf")
    assert worst_error(output("decode page.cmf -o -"), page, 0, HEIGHT) <= tolerance
    assert output("decode page.cmf --layer ink -o -") == ink_header + ink
    info = dict(line.split(": ") for line in output("info page.cmf").decode().splitlines())
    assert int(info["color bytes"]) <= max_color_bytes, info

write("scribbled.ppm", colors_header, scribbled)
output("encode scribbled.ppm ink.pam -o scribbled.cmf")
assert filecmp.cmp("page.cmf", "scribbled.cmf", shallow=False)

# The tall colors come through a pipe, and the tall ink goes back through one.
taller = lambda header: header.replace(b"%d" % HEIGHT, b"%d" % (HEIGHT * PAGES))
write("tall.pam", taller(ink_header), *[ink] * PAGES)

began = time.time()
with start("encode - tall.pam -o tall.cmf", stdin=subprocess.PIPE) as encoder:
    encoder.stdin.writelines([taller(colors_header)] + [colors] * PAGES)
assert encoder.returncode == 0
print(f"encoded {HEIGHT * PAGES} rows to {os.path.getsize('tall.cmf')} bytes in {time.time() - began:.1f} s")
os.remove("tall.pam")

with start("decode tall.cmf --layer ink -o -", stdout=subprocess.PIPE) as decoder:
    assert decoder.stdout.read(len(taller(ink_header))) == taller(ink_header)
    assert all(decoder.stdout.read(len(ink)) == ink for _ in range(PAGES))
    assert decoder.stdout.read() == b""
assert decoder.returncode == 0

for top in [0, 4_999, 65_400, 98_720]:
    assert worst_error(output(f"decode tall.cmf --from {top} --rows 1280 -o -"), page, top, 1280) <= 2
