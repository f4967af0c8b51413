#!/usr/bin/env python3
"""A taller episode needs no more memory, in the built program, $PROGRAM.

Each job runs on 8,192 rows and on 65,536. Its output isn't read until it has got as far ahead as it
can, which is when it holds the most.
"""
import os
import random
import subprocess
import sys
import time

sys.dont_write_bytecode = True
from common import output, pam_header, ppm_header, start, write
from plain_png import unfiltered

WIDTH, PAGE_ROWS, SHORT, TALL = 800, 256, 8_192, 65_536

# Holding the tall episode's extra rows would take 138 MB as a page, and 14 MB even when coded.
SLACK_MB, MAX_MB = 8, 48

if not os.path.exists("/proc/self/status"):
    with open(os.environ["SKIP_FILE"], "w") as file:
        file.write("memory is read from /proc")
    sys.exit()


def write_layers(rows):
    """The top eighth of each page is grain, so that the coded file is large too."""
    grain = random.Random(1).randbytes(3 * WIDTH * PAGE_ROWS // 8)
    page = grain + b"\x80" * (7 * len(grain))
    write("colors.ppm", ppm_header(WIDTH, rows), *[page] * (rows // PAGE_ROWS))
    write("ink.pam", pam_header(WIDTH, rows))
    os.truncate("ink.pam", os.path.getsize("ink.pam") + 4 * WIDTH * rows)

    # Each PNG has all its pixels in one chunk.
    os.makedirs("slices", exist_ok=True)
    slices = {f"slices/{number}.png": unfiltered(WIDTH, PAGE_ROWS, 2, page) for number in range(rows // PAGE_ROWS)}
    for name, contents in {**slices, "colors.png": unfiltered(WIDTH, rows, 2, page * len(slices)),
                           "ink.png": unfiltered(WIDTH, rows, 6, bytes(4 * WIDTH * rows))}.items():
        write(name, contents)


def cpu_ticks(process):
    with open(f"/proc/{process.pid}/stat") as file:
        return file.read().rpartition(")")[2].split()[11:13]


def peak_so_far(process):
    """In MB. A process that has ended has none."""
    with open(f"/proc/{process.pid}/status") as file:
        return max([int(line.split()[1]) / 1024 for line in file if line.startswith("VmHWM")], default=0)


def peak_mb(command, piped):
    """Runs the command with a slow reader. `piped` is a file to send it down a pipe, which is kept
    open until the command is still, so that one that prints nothing can't end before it's measured."""
    with subprocess.Popen(["cat", piped or os.devnull, "-"], stdin=subprocess.PIPE, stdout=subprocess.PIPE) as feeder:
        with start(command, stdin=feeder.stdout, stdout=subprocess.PIPE,
                   env={**os.environ, "STET_CORES": "2"}) as process:
            peak, ticks, still = 0, None, 0
            while still < 10:
                time.sleep(0.02)
                peak, before, ticks = max(peak, peak_so_far(process)), ticks, cpu_ticks(process)
                still = still + 1 if ticks == before else 0
            feeder.stdin.close()
            while process.stdout.read(1 << 16):
                peak = max(peak, peak_so_far(process))
    assert process.returncode == 0 and peak > 0, command
    return peak


JOBS = [
    ("encode colors.ppm ink.pam -o -", None),
    ("encode - ink.pam -o -", "colors.ppm"),
    ("decode episode.cmf -o -", None),
    ("decode - -o -", "episode.cmf"),
    ("decode - --layer ink -o -", "episode.cmf"),
    ("encode colors.png ink.png -o -", None),
    ("encode - ink.png -o -", "colors.png"),
    ("encode slices ink.png -o -", None),
    ("decode episode.cmf --format png -o -", None),
    ("decode - --slice-rows 100 -o up", "episode.cmf"),
    ("decode - --slice-rows 65536 --format netpbm -o up", "episode.cmf"),
    ("info -", "episode.cmf"),
]

peaks = {}
for rows in [SHORT, TALL]:
    write_layers(rows)
    output("encode colors.ppm ink.pam -o episode.cmf")
    peaks[rows] = [peak_mb(*job) for job in JOBS]

for (command, _), short, tall in zip(JOBS, peaks[SHORT], peaks[TALL]):
    print(f"{command}: {short:.0f} MB, and {tall:.0f} MB for the tall episode")
    assert tall <= min(short + SLACK_MB, MAX_MB), command
