"""Draws a sample page, 800 by 2,000, as the two layers that comicfill takes.

    python3 demo/draw.py COLORS.ppm INK.pam

It has what real pages do: flats whose edges wander under the lines, gradients, glows, shadows with
no outline, and painted smoke.
"""
import math
import random
import sys

WIDTH, HEIGHT = 800, 2000
rng = random.Random(7)
colors = [[(255, 255, 255)] * WIDTH for _ in range(HEIGHT)]
ink = [bytearray(WIDTH) for _ in range(HEIGHT)]


def mix(a, b, share):
    share = min(1.0, max(0.0, share))
    return tuple(round(p + (q - p) * share) for p, q in zip(a, b))


def straight(x0, y0, x1, y1, a, b):
    dx, dy = x1 - x0, y1 - y0
    return lambda x, y: mix(a, b, ((x - x0) * dx + (y - y0) * dy) / (dx * dx + dy * dy))


def glow(cx, cy, radius, a, b, falloff=lambda t: t):
    return lambda x, y: mix(a, b, falloff(math.hypot(x - cx, y - cy) / radius))


def blob(cx, cy, rx, ry, bumps=0, depth=0.0):
    angles = [2 * math.pi * i / 90 for i in range(90)]
    swells = [1 + depth * math.sin(bumps * a) for a in angles]
    return [(cx + rx * s * math.cos(a), cy + ry * s * math.sin(a)) for a, s in zip(angles, swells)]


def box(left, top, right, bottom):
    return [(left, top), (right, top), (right, bottom), (left, bottom)]


def edges(points):
    return list(zip(points, points[1:] + points[:1]))


def spans(points):
    """Each row of a polygon, as (y, left, right) with fractional ends."""
    sides = edges(points)
    for y in range(math.ceil(min(p[1] for p in points)), math.ceil(max(p[1] for p in points))):
        xs = sorted(x0 + (y - y0) * (x1 - x0) / (y1 - y0)
                    for (x0, y0), (x1, y1) in sides if (y0 <= y) != (y1 <= y))
        for left, right in zip(xs[::2], xs[1::2]):
            yield y, left, right


def stroke(sides, thickness):
    reach = int(thickness / 2) + 2
    for (x0, y0), (x1, y1) in sides:
        dx, dy = x1 - x0, y1 - y0
        for y in range(int(min(y0, y1)) - reach, int(max(y0, y1)) + reach + 1):
            for x in range(int(min(x0, x1)) - reach, int(max(x0, x1)) + reach + 1):
                t = min(1, max(0, ((x - x0) * dx + (y - y0) * dy) / (dx * dx + dy * dy)))
                cover = thickness / 2 + 0.5 - math.hypot(x - x0 - t * dx, y - y0 - t * dy)
                if cover > 0:
                    ink[y][x] = max(ink[y][x], round(255 * min(1, cover)))


def shape(points, fill, line=5):
    """Covers what's behind, with an edge that the colorist was careless about."""
    for y, left, right in spans(points):
        for x in range(round(left + rng.uniform(-0.6, 0.6)), round(right + rng.uniform(-0.6, 0.6))):
            colors[y][x] = fill(x, y) if callable(fill) else fill
            ink[y][x] = 0
    stroke(edges(points), line)


def shadow(points, only, color):
    """Darkens one color, with a soft edge and no outline."""
    for y, left, right in spans(points):
        for x in range(int(left), int(right) + 1):
            if colors[y][x] == only:
                colors[y][x] = mix(only, color, min(x + 1, right) - max(x, left))


def smoke(cx, cy, radius, color):
    for y in range(cy - radius, cy + radius):
        for x in range(cx - radius, cx + radius):
            curl = math.sin(x / 9 + 2 * math.sin(y / 13)) * math.sin(y / 7 + math.sin(x / 17))
            thickness = 1 - math.hypot(x - cx, y - cy) / radius
            colors[y][x] = mix(colors[y][x], color, thickness * (0.9 + 0.4 * curl + rng.gauss(0, 0.03)))


def person(x, y, size, hair, coat):
    skin, white = (250, 214, 184), (255, 255, 255)
    shape(blob(x, y + 1.7 * size, 0.9 * size, 0.95 * size), coat)
    shadow(blob(x + 0.6 * size, y + 1.8 * size, 0.6 * size, size), coat, mix(coat, (30, 20, 60), 0.3))
    shape(blob(x, y - 0.15 * size, 1.1 * size, 1.05 * size, 9, 0.08), hair)
    shape(blob(x, y + 0.15 * size, 0.8 * size, 0.8 * size), skin, 4)
    shadow(blob(x, y - 0.5 * size, 0.9 * size, 0.3 * size), skin, (226, 172, 150))
    for side in (-1, 1):
        shape(blob(x + side * 0.33 * size, y + 0.1 * size, 0.16 * size, 0.2 * size), white, 3)
        shape(blob(x + side * 0.3 * size, y + 0.12 * size, 0.08 * size, 0.12 * size), (60, 110, 170), 2)
    stroke(edges(blob(x, y + 0.45 * size, 0.25 * size, 0.15 * size))[5:40], 3)


def balloon(x, y):
    shape(blob(x, y, 105, 55), (255, 255, 255), 4)
    for row in (-22, 0, 22):
        stroke(edges([(x - 65 + 5 * i, y + row + rng.uniform(-6, 6)) for i in range(27)])[:-1], 2)


def hill(top, bottom, wave, phase):
    ridge = [(x, top + wave * math.sin(x / 90 + phase)) for x in range(40, 761, 10)]
    return ridge + [(760, bottom), (40, bottom)]


# Sunset.
shape(box(40, 60, 760, 620), straight(400, 60, 370, 520, (92, 140, 220), (255, 196, 150)), 6)
shape(blob(590, 330, 80, 80), glow(575, 315, 105, (255, 252, 220), (255, 170, 60)))
shape(hill(420, 620, 30, 0), straight(0, 390, 0, 620, (120, 170, 120), (50, 110, 90)))
shape(hill(520, 620, 20, 2), (58, 96, 70))
person(230, 370, 80, (150, 70, 50), (210, 70, 80))
balloon(400, 160)

# A lamp at night.
bell = lambda t: 1 - math.exp(-t * t)
shape(box(40, 740, 760, 1300), glow(520, 900, 210, (255, 230, 150), (24, 28, 70), bell), 6)
shape(box(508, 930, 532, 1300), (70, 70, 84))
shape(blob(520, 900, 34, 40), (255, 250, 215))
person(250, 1060, 75, (40, 44, 66), (80, 150, 140))
balloon(190, 830)

# A spell goes wrong.
shape(box(40, 1420, 760, 1940), straight(40, 1420, 760, 1940, (240, 220, 245), (140, 100, 190)), 6)
for i in range(14):
    stroke([((60 + 13 * i, 1430), (50, 1445 + 13 * i))], 1.5)
smoke(560, 1640, 140, (120, 240, 200))
person(260, 1680, 85, (240, 200, 90), (70, 90, 180))

with open(sys.argv[1], "wb") as out:
    out.write(b"P6\n%d %d\n255\n" % (WIDTH, HEIGHT))
    for row in colors:
        out.write(bytes(level for color in row for level in color))

with open(sys.argv[2], "wb") as out:
    out.write(b"P7\nWIDTH %d\nHEIGHT %d\nDEPTH 4\nMAXVAL 255\nTUPLTYPE RGB_ALPHA\nENDHDR\n" % (WIDTH, HEIGHT))
    for row in ink:
        out.write(b"".join(bytes((20, 16, 28, alpha)) for alpha in row))
