"""PNG from the standard, for the scripts. It uses zlib, and shares nothing with the program."""
import struct
import zlib

from common import pam_header, ppm_header

SIGNATURE = b"\x89PNG\r\n\x1a\n"
SAMPLES = {0: 1, 2: 3, 3: 1, 4: 2, 6: 4}


def chunk(name, contents=b""):
    return struct.pack(">I", len(contents)) + name + contents + struct.pack(">I", zlib.crc32(name + contents))


def wrap(width, height, color_type, stream, depth=8, extra=b"", chunk_size=1 << 30, interlace=0):
    """Returns the file around a zlib stream. `extra` has the chunks that go before the pixels."""
    header = chunk(b"IHDR", struct.pack(">IIBBBBB", width, height, depth, color_type, 0, 0, interlace))
    pixels = [chunk(b"IDAT", stream[at:at + chunk_size]) for at in range(0, len(stream), chunk_size)]
    return b"".join([SIGNATURE, header, extra, *pixels, chunk(b"IEND")])


def unfiltered(width, height, color_type, pixels, level=1):
    """A file of 8-bit pixels, made quickly."""
    size = width * SAMPLES[color_type]
    rows = b"".join(b"\0" + pixels[at:at + size] for at in range(0, len(pixels), size))
    return wrap(width, height, color_type, zlib.compress(rows, level))


def guess(kind, row, above, at, step):
    a, b, c = (row[at - step], above[at], above[at - step]) if at >= step else (0, above[at], 0)
    if kind == 4:
        return min([a, b, c], key=lambda level: abs(a + b - c - level))
    return [0, a, b, (a + b) // 2][kind]


def filtered(kind, row, above, step):
    return bytes([kind] + [(row[at] - guess(kind, row, above, at, step)) % 256 for at in range(len(row))])


def as_netpbm(file):
    """Checks a file that the program drew, and returns the Netpbm picture that it should match."""
    assert file.startswith(SIGNATURE)
    at, chunks = len(SIGNATURE), []
    while at < len(file):
        size, name = struct.unpack_from(">I4s", file, at)
        chunks.append((name, file[at + 8:at + 8 + size]))
        assert file[at:at + size + 12] == chunk(*chunks[-1])
        at += size + 12
    assert [name for name, _ in chunks] == [b"IHDR"] + [b"IDAT"] * (len(chunks) - 2) + [b"IEND"]
    width, height, *kind = struct.unpack(">IIBBBBB", chunks[0][1])
    assert kind in ([8, 2, 0, 0, 0], [8, 6, 0, 0, 0])

    inflater, step = zlib.decompressobj(), SAMPLES[kind[1]]
    data, size = inflater.decompress(b"".join(contents for _, contents in chunks[1:])), 1 + step * width
    assert inflater.eof and not inflater.unused_data and len(data) == size * height
    rows = [bytes(size - 1)]
    for start in range(0, len(data), size):
        row = bytearray(data[start + 1:start + size])
        for at in range(len(row) if data[start] else 0):
            row[at] = (row[at] + guess(data[start], row, rows[-1], at, step)) % 256
        rows.append(row)
    return (pam_header if step == 4 else ppm_header)(width, height) + b"".join(rows[1:])
