#!/usr/bin/env python3
"""The built program, $PROGRAM, reads every kind of PNG that zlib compresses, and agrees with zlib on
which damaged streams to refuse. A number of seeds may be given, for a longer search.
"""
import random
import struct
import sys
import zlib
from functools import partial

sys.dont_write_bytecode = True
from common import clear_ink, output, pam_header, run, write
from plain_png import SAMPLES, as_netpbm, chunk, filtered, wrap

SEEDS = int(sys.argv[1]) if len(sys.argv) > 1 else 300
KINDS = [(0, 1), (0, 2), (0, 4), (0, 8), (2, 8), (3, 1), (3, 2), (3, 4), (3, 8), (4, 8), (6, 8)]

# No PNG may keep a run busy for long.
run, output = partial(run, timeout=60), partial(output, timeout=60)


def expect_refusal(command, data, words=b""):
    result = run(command, data)
    assert result.returncode == 1 and result.stderr.startswith(b"comicfill: standard input: "), result
    assert words in result.stderr, result
    assert run("info -", result.stdout).returncode == 1, "a whole coded file was printed"


def any_picture(rng, width, height, color_type, depth, is_keyed):
    """Returns its filtered rows, the chunks before them, and its pixels as RGBA."""
    most, samples = (1 << depth) - 1, SAMPLES[color_type]
    palette = [list(rng.randbytes(3)) for _ in range(rng.randint(1, most + 1))]
    alphas = rng.randbytes(rng.randint(1, len(palette)) * is_keyed)
    choices = [[rng.randint(0, len(palette) - 1 if color_type == 3 else most) for _ in range(samples)]
               for _ in range(rng.choice([1, 3, 300]))]
    key = choices[0] if is_keyed else None
    extra = chunk(b"gAMA", struct.pack(">I", 20_000))
    if color_type == 3:
        extra += chunk(b"PLTE", bytes(sum(palette, []))) + chunk(b"tRNS", alphas) * is_keyed
    elif is_keyed:
        extra += chunk(b"tRNS", struct.pack(f">{samples}H", *key))

    def rgba(pixel):
        if color_type == 3:
            return palette[pixel[0]] + [(alphas + b"\xff" * 256)[pixel[0]]]
        color = pixel[:3] if samples >= 3 else [pixel[0] * 255 // most] * 3
        return color + [pixel[-1] if color_type >= 4 else 0 if pixel == key else 255]

    rows, levels, above = b"", [], bytes(4 * width)
    for _ in range(height):
        pixels = rng.choices(choices, k=width)
        bits = "".join(f"{sample:0{depth}b}" for pixel in pixels for sample in pixel)
        bits += "1" * (-len(bits) % 8)
        row = int(bits, 2).to_bytes(len(bits) // 8, "big")
        rows += filtered(rng.randrange(5), row, above, samples)
        levels += [level for pixel in pixels for level in rgba(pixel)]
        above = row
    return rows, extra, bytes(levels)


def any_stream(rng, data):
    """With any of zlib's settings, and blocks that end anywhere."""
    packer = zlib.compressobj(rng.randrange(10), zlib.DEFLATED, 15, rng.randint(1, 9), rng.randrange(5))
    cut = rng.randrange(len(data))
    flush = rng.choice([zlib.Z_NO_FLUSH, zlib.Z_PARTIAL_FLUSH, zlib.Z_SYNC_FLUSH, zlib.Z_BLOCK])
    return packer.compress(data[:cut]) + packer.flush(flush) + packer.compress(data[cut:]) + packer.flush()


def inflated(stream):
    inflater = zlib.decompressobj()
    try:
        data = inflater.decompress(stream)
    except zlib.error:
        return None
    return data if inflater.eof and not inflater.unused_data else None


def check(rng, color_type, depth):
    width, height = rng.choice([1, 2, 7, 9, 33, 150]), rng.choice([1, 2, 5, 70])
    is_keyed = color_type < 4 and rng.random() < 0.5
    rows, extra, levels = any_picture(rng, width, height, color_type, depth, is_keyed)
    write("same.pam", pam_header(width, height), levels)
    write("clear.pam", pam_header(width, height), bytes(len(levels)))

    # The picture is its own ink, unless it would hide every color.
    is_solid = set(levels[3::4]) == {255}
    ink = "clear.pam" if is_solid else "same.pam"
    stream, chunk_size = any_stream(rng, rows), rng.choice([1, 100, 8192])
    around = lambda stream: wrap(width, height, color_type, stream, depth, extra, chunk_size)

    options = f"-t 0 --strip-rows {rng.choice([1, 3, 256])} -o -"
    coded = output(f"encode same.pam {ink} {options}")
    assert output(f"encode - {ink} {options}", around(stream)) == coded
    if not is_keyed and color_type < 4:
        expect_refusal(f"encode same.pam - {options}", around(stream), b"no alpha")
    elif is_solid:
        expect_refusal(f"encode same.pam - {options}", around(stream), b"solid everywhere")
    else:
        assert output(f"encode same.pam - {options}", around(stream)) == coded

    draw = f"decode - --layer {rng.choice(['page', 'colors', 'ink', 'regions'])} -o -"
    assert as_netpbm(output(draw + " --format png", coded)) == output(draw, coded)

    # The chunks' checksums are made right, so that the damage reaches the decompressor.
    for reach in [min(len(stream), 80), len(stream)]:
        damaged = bytearray(stream)
        damaged[rng.randrange(reach)] ^= 1 << rng.randrange(8)
        if inflated(damaged) == rows:
            assert output(f"encode - {ink} {options}", around(damaged)) == coded
        elif inflated(damaged) is None:
            expect_refusal(f"encode - {ink} {options}", around(damaged))


for seed in range(SEEDS):
    try:
        check(random.Random(seed), *KINDS[seed % len(KINDS)])
    except Exception:
        print(f"seed {seed} failed")
        raise

write("dot.pam", clear_ink(1, 1))
DOT = "encode - dot.pam -o -"
expect_refusal(DOT, wrap(1, 1, 0, zlib.compress(bytes(3)), depth=16), b"export it with 8 bits")
expect_refusal(DOT, wrap(1, 1, 0, zlib.compress(bytes(2)), interlace=1), b"export it with interlacing turned off")
expect_refusal(DOT, wrap(1, 1, 3, zlib.compress(b"\0\1"), extra=chunk(b"PLTE", b"abc")), b"palette lacks")

# Neither a flood of pixels nor millions of empty blocks keep it busy.
expect_refusal(DOT, wrap(1, 1, 0, zlib.compress(bytes(100_000_000))), b"too many pixels")
expect_refusal(DOT, wrap(1, 1, 0, b"\x78\x01" + b"\x02\x08\x20\x80\x00" * 1_000_000), b"cut short")
