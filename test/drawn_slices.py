#!/usr/bin/env python3
"""The built program, $PROGRAM, draws slices into real folders: the sample page in up to thousands of
them, and with links, signals and other runs in the way.
"""
import os
import resource
import signal
import subprocess
import sys
import time

sys.dont_write_bytecode = True
from common import PATIENCE, draw_sample_page, output, pam_header, ppm_header, read, start
from plain_png import as_netpbm

WIDTH = 800
STOPS = [signal.SIGINT, signal.SIGTERM, signal.SIGHUP]

# There are far more slices than it may have open.
resource.setrlimit(resource.RLIMIT_NOFILE, (64, 64))


def files_in(folder):
    return {name: read(f"{folder}/{name}") for name in os.listdir(folder)}


def cut_by_hand(view, slice_rows, ending):
    """Returns the slices of the one picture that `view` draws, by name and as Netpbm."""
    whole = output(f"decode page.cmf {view} -o -")
    head, row_size = (pam_header, 4 * WIDTH) if "ink" in view else (ppm_header, 3 * WIDTH)
    pixels = whole[len(whole) % row_size:]
    pieces = [pixels[at:at + slice_rows * row_size] for at in range(0, len(pixels), slice_rows * row_size)]
    digits = max(3, len(str(len(pieces))))
    return {f"{number:0{digits}}.{ending}": head(WIDTH, len(piece) // row_size) + piece
            for number, piece in enumerate(pieces, 1)}


draw_sample_page()
output("encode colors.ppm ink.pam -o page.cmf")

# Each run replaces the slices of the one before.
for view, slice_rows, ending in [
    ("", 1, "ppm"),
    ("--layer ink --from 255", 2, "pam"),
    ("--layer regions --from 1", 777, "ppm"),
    ("--layer colors --from 256", 256, "ppm"),
    ("--layer ink --from 250 --rows 300", 140, "png"),
    ("--from 500 --rows 270", 1, "png"),
]:
    options = f"{view} --slice-rows {slice_rows} {'' if ending == 'png' else '--format netpbm'} -o up/"
    expected = cut_by_hand(view, slice_rows, ending)
    for command, piped in [(f"decode page.cmf {options}", b""), (f"decode - {options}", read("page.cmf"))]:
        output(command, piped)
        drawn = {name: as_netpbm(file) if ending == "png" else file for name, file in files_in("up").items()}
        assert drawn == expected, command

# Runs that overlap take turns, so the folder has just one's slices.
netpbm = "--format netpbm --slice-rows"
runs = [start(f"decode page.cmf {netpbm} {rows} -o up") for rows in [10, 30, 900]]
assert [process.wait() for process in runs] == [0, 0, 0]
assert files_in("up") in [cut_by_hand("", rows, "ppm") for rows in [10, 30, 900]]


def start_decoding(options):
    """Starts a run that hasn't inherited an order to ignore any signal."""
    return start(f"decode {options}", bufsize=0, stdin=subprocess.PIPE,
                 preexec_fn=lambda: [signal.signal(stop, signal.SIG_DFL) for stop in STOPS])


def wait_until(condition):
    deadline = time.monotonic() + PATIENCE
    while not condition():
        assert time.monotonic() < deadline


def slices_in(folder):
    return {name: read(f"{folder}/{name}") for name in os.listdir(folder) if not name.startswith(".")}


# A signal that comes just as the first old slice vanishes leaves a whole set.
old_set, new_set = cut_by_hand("", 1, "ppm"), cut_by_hand("--layer ink", 2, "pam")
for stop in STOPS:
    output(f"decode page.cmf {netpbm} 1 -o many")
    with start_decoding(f"page.cmf --layer ink {netpbm} 2 -o many") as decoder:
        wait_until(lambda: not os.path.exists("many/0001.ppm"))
        decoder.send_signal(stop)
    left = slices_in("many")
    assert left == old_set or left == new_set, f"{stop.name} left {len(left)} slices"

# One that comes while a run draws, or waits for its turn, stops it at once.
for stop in STOPS:
    output(f"decode page.cmf {netpbm} 900 -o few")
    with start_decoding("- --slice-rows 100 -o few") as drawing:
        drawing.stdin.write(read("page.cmf")[:-1])
        wait_until(lambda: os.path.exists("few/.comicfill-new/002.png"))
        with start_decoding("page.cmf --slice-rows 100 -o few") as waiting:
            time.sleep(0.2)
            for decoder in [waiting, drawing]:
                decoder.send_signal(stop)
                assert decoder.wait(PATIENCE) == -stop
    assert slices_in("few") == cut_by_hand("", 900, "ppm")

# A run that's killed while it draws leaves the old slices, and the next one clears away its drafts.
before = files_in("up")
with start_decoding("- --slice-rows 100 -o up") as decoder:
    decoder.stdin.write(read("page.cmf")[:-1])
    wait_until(lambda: os.path.exists("up/.comicfill-new/002.png"))
    decoder.kill()
assert {name: read(f"up/{name}") for name in os.listdir("up") if name != ".comicfill-new"} == before
output(f"decode ../page.cmf {netpbm} 900 -o .", cwd="up")
before = files_in("up")
assert before == cut_by_hand("", 900, "ppm")

# An old slice that's the coded file isn't removed, however it's reached.
os.link("page.cmf", "up/7.png")
for source in ["up/7.png", "page.cmf", "- < up/7.png"]:
    output(f"decode {source} --slice-rows 100 -o up", exit_code=2)
    assert files_in("up") == {**before, "7.png": read("page.cmf")}
os.rename("up/7.png", "up/coded")
for target in ["coded", os.path.abspath("up/coded")]:
    os.symlink(target, "up/7.png")
    output("decode up/7.png --slice-rows 100 -o up", exit_code=2)
    os.remove("up/7.png")
os.remove("up/coded")

# Nothing is written through a slice that's a link, though the folder itself may be one.
colors = read("colors.ppm")
os.remove("up/001.ppm")
for name in ["up/001.ppm", "up/9.ppm"]:
    os.symlink("../colors.ppm", name)
os.symlink("up", "link")
output(f"decode page.cmf {netpbm} 900 -o link")
assert files_in("up") == before and read("colors.ppm") == colors and os.path.islink("link")

# `encode` still won't follow a link out of a folder.
os.rename("up/002.ppm", "outside.ppm")
os.symlink("../outside.ppm", "up/002.ppm")
output("encode up ink.pam -o again.cmf", exit_code=3)

# A run that fails leaves no folder behind.
output("decode - --slice-rows 100 -o new", read("page.cmf")[:30_000], exit_code=1)
output("decode page.cmf --slice-rows 100 -o new/deeper", exit_code=3)
assert not os.path.exists("new")
