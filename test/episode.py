#!/usr/bin/env python3
"""Runs the built program, $PROGRAM, on the sample page and on an episode 100,000 rows tall.

The compositing here is written from the definition, and shares nothing with the program's.
"""
import filecmp
import os
import random
import subprocess
import sys
import time

PROGRAM = os.environ["PROGRAM"]
DRAW = os.path.join(os.path.dirname(os.path.abspath(__file__)), "..", "demo", "draw.py")
WIDTH, HEIGHT, PAGES = 800, 2000, 50


def run(command):
    return subprocess.run([PROGRAM] + command.split(), check=True, stdout=subprocess.PIPE).stdout


def split(path, channels):
    with open(path, "rb") as file:
        data = file.read()
    size = WIDTH * HEIGHT * channels
    return data[:-size], data[-size:]


def worst_error(picture, page, top, rows):
    """Compares a decoded picture with those rows of the page, which repeats down the episode."""
    header = b"P6\n%d %d\n255\n" % (WIDTH, rows)
    assert picture.startswith(header) and len(picture) == len(header) + 3 * WIDTH * rows
    expected = (page + page)[3 * WIDTH * (top % HEIGHT):][:3 * WIDTH * rows]
    return max(abs(a - b) for a, b in set(zip(picture[len(header):], expected)))


subprocess.run([sys.executable, DRAW, "colors.ppm", "ink.pam"], check=True)
colors_header, colors = split("colors.ppm", 3)
ink_header, ink = split("ink.pam", 4)

rng = random.Random(1)
page, scribbled = bytearray(colors), bytearray(colors)
for at, alpha in enumerate(ink[3::4]):
    for channel in range(3 if alpha else 0):
        over, under = ink[4 * at + channel], colors[3 * at + channel]
        page[3 * at + channel] = round((over * alpha + under * (255 - alpha)) / 255)
        if alpha == 255:
            scribbled[3 * at + channel] = rng.randrange(256)

# The limits on size are about 1% above what the page takes, to catch a fit that gets worse.
for tolerance, max_color_bytes in [(0, 178_383), (1, 18_883), (4, 7_118), (8, 4_263), (2, 12_477)]:
    run(f"encode colors.ppm ink.pam -t {tolerance} -o page.cmf")
    assert worst_error(run("decode page.cmf -o -"), page, 0, HEIGHT) <= tolerance
    assert run("decode page.cmf --layer ink -o -") == ink_header + ink
    info = dict(line.split(": ") for line in run("info page.cmf").decode().splitlines())
    assert int(info["color bytes"]) <= max_color_bytes, info

with open("scribbled.ppm", "wb") as file:
    file.write(colors_header + scribbled)
run("encode scribbled.ppm ink.pam -o scribbled.cmf")
assert filecmp.cmp("page.cmf", "scribbled.cmf", shallow=False)

# The tall colors come through a pipe, and the tall ink goes back through one.
taller = lambda header: header.replace(b"%d" % HEIGHT, b"%d" % (HEIGHT * PAGES))
with open("tall.pam", "wb") as file:
    file.writelines([taller(ink_header)] + [ink] * PAGES)

start = time.time()
with subprocess.Popen([PROGRAM, "encode", "-", "tall.pam", "-o", "tall.cmf"], stdin=subprocess.PIPE) as encoder:
    encoder.stdin.writelines([taller(colors_header)] + [colors] * PAGES)
assert encoder.returncode == 0
print(f"encoded {HEIGHT * PAGES} rows to {os.path.getsize('tall.cmf')} bytes in {time.time() - start:.1f} s")
os.remove("tall.pam")

with subprocess.Popen([PROGRAM, "decode", "tall.cmf", "--layer", "ink", "-o", "-"], stdout=subprocess.PIPE) as decoder:
    assert decoder.stdout.read(len(taller(ink_header))) == taller(ink_header)
    assert all(decoder.stdout.read(len(ink)) == ink for _ in range(PAGES))
    assert decoder.stdout.read() == b""
assert decoder.returncode == 0

for top in [0, 4_999, 65_400, 98_720]:
    assert worst_error(run(f"decode tall.cmf --from {top} --rows 1280 -o -"), page, top, 1280) <= 2
