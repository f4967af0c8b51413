"""Times builds of comicfill on a tall episode, and checks that they write the same bytes.

    stet build bench/episode.stet -o tmp/episode && tmp/episode tmp/colors.ppm tmp/ink.pam
    python3 bench/time.py tmp/colors.ppm tmp/ink.pam tmp/old tmp/main

It encodes the episode, decodes all of it, and decodes screens of rows from all down its length.
Each time is the best of three runs. What's written goes beside the colors, and is then removed.
"""
import os
import subprocess
import sys
import tempfile
import time
import zlib

RUNS, SCREENS, SCREEN_ROWS = 3, 100, 1280


def measure(command, out, folder):
    """Returns the seconds, the seconds of CPU, the peak MB and the output's checksum."""
    usage = os.path.join(folder, "usage")
    start = time.perf_counter()
    subprocess.run(["time", "-f", "%U %S %M", "-o", usage] + command + ["-o", out], check=True)
    seconds = time.perf_counter() - start
    with open(usage) as file:
        user, system, kilobytes = map(float, file.read().split())
    checksum = 0
    with open(out, "rb") as file:
        while piece := file.read(1 << 20):
            checksum = zlib.crc32(piece, checksum)
    return seconds, user + system, kilobytes / 1024, checksum


def report(name, commands, out, folder):
    """Prints the cost of running all the commands, and returns their checksums."""
    rounds = []
    for _ in range(RUNS):
        rounds.append([])
        for command in commands:
            if os.path.exists(out):
                os.remove(out)
            rounds[-1].append(measure(command, out, folder))
    best = min(rounds, key=lambda runs: sum(run[0] for run in runs))
    seconds, cpu, peak, checksums = zip(*best)
    cpu_text = f"{sum(cpu):7.2f} s of CPU" if len(commands) == 1 else ""
    print(f"  {name:12}{sum(seconds):7.3f} s{max(peak):7.1f} MB{cpu_text}", flush=True)
    return checksums


colors, ink, *programs = sys.argv[1:]
outputs = set()
with tempfile.TemporaryDirectory(dir=os.path.dirname(os.path.abspath(colors))) as folder:
    coded, picture = os.path.join(folder, "episode.cmf"), os.path.join(folder, "picture.ppm")
    for program in programs:
        print(program)
        encoded = report("encode", [[program, "encode", colors, ink]], coded, folder)
        whole = report("decode", [[program, "decode", coded]], picture, folder)
        with open(picture, "rb") as file:
            height = int(file.read(32).split()[2])
        screens = [
            [program, "decode", coded, "--from", str(height * i // SCREENS), "--rows", str(SCREEN_ROWS)]
            for i in range(SCREENS)
        ]
        outputs.add((encoded, whole, report(f"{SCREENS} screens", screens, picture, folder)))

sys.exit(0 if len(outputs) == 1 else "the builds wrote different bytes")
