#!/usr/bin/env python3
"""A strip that has come down a pipe is drawn at once, by the built program, $PROGRAM."""
import select
import struct
import subprocess
import sys
import zlib

sys.dont_write_bytecode = True
from common import PATIENCE, clear_ink, output, ppm_header, start, write

HEADER_SIZE, FRAME_HEAD_SIZE, PNG_HEAD_SIZE, STRIPS = 17, 12, 33, 4


def encode(width, strip_rows):
    """Returns the file's header and frames, and the picture's header and strips."""
    height = STRIPS * strip_rows
    head = ppm_header(width, height)
    strips = [bytes([number, 100, 200]) * (width * strip_rows) for number in range(STRIPS)]
    write("ink.pam", clear_ink(width, height))
    coded = output(f"encode - ink.pam -t 0 --strip-rows {strip_rows} -o -", head + b"".join(strips))

    at, frames = HEADER_SIZE, []
    while at < len(coded):
        size = FRAME_HEAD_SIZE + sum(struct.unpack_from("<II", coded, at))
        frames.append(coded[at:at + size])
        at += size
    return coded[:HEADER_SIZE], frames, head, strips


def receive(pipe, size, what):
    seen = b""
    while len(seen) < size:
        assert select.select([pipe], [], [], PATIENCE)[0], f"{what}: got {len(seen)} of {size} bytes"
        piece = pipe.read(size - len(seen))
        assert piece, f"{what}: the output ended"
        seen += piece
    return seen


def expect_output(pipe, expected, what):
    assert receive(pipe, len(expected), what) == expected, what


# A large strip is a job by itself. Small ones share a job, and are smaller than any buffer.
for width, strip_rows in [(800, 256), (800, 30), (3, 2)]:
    header, frames, head, strips = encode(width, strip_rows)

    # With each strip comes none of the next, or part of its head, or all of it but a byte.
    for ahead in [0, 5, -1]:
        coded, sent = header + b"".join(frames), 0
        with start("decode - -o -", bufsize=0, stdin=subprocess.PIPE, stdout=subprocess.PIPE) as decoder:
            for number in range(STRIPS):
                end = len(header + b"".join(frames[:number + 1]))
                if number + 1 < STRIPS:
                    end += ahead % len(frames[number + 1])
                decoder.stdin.write(coded[sent:end])
                sent = end
                expected = (head if number == 0 else b"") + strips[number]
                expect_output(decoder.stdout, expected, f"strip {number} of {width}x{strip_rows}")
            decoder.stdin.close()
            assert decoder.stdout.read() == b""
        assert decoder.returncode == 0

    # In a PNG too, a strip's rows can be inflated before the next strip is sent.
    with start("decode - --format png -o -", bufsize=0, stdin=subprocess.PIPE, stdout=subprocess.PIPE) as decoder:
        decoder.stdin.write(header)
        inflater = zlib.decompressobj()
        for number, frame in enumerate(frames):
            decoder.stdin.write(frame)
            rows, what = b"", f"strip {number} of a {width}x{strip_rows} PNG"
            if number == 0:
                receive(decoder.stdout, PNG_HEAD_SIZE, what)
            while len(rows) < strip_rows + len(strips[number]):
                size, = struct.unpack(">I4x", receive(decoder.stdout, 8, what))
                rows += inflater.decompress(receive(decoder.stdout, size + 4, what)[:size])
        decoder.stdin.close()
        assert b"IEND" in decoder.stdout.read()
    assert decoder.returncode == 0
