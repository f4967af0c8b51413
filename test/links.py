#!/usr/bin/env python3
"""What the built program, $PROGRAM, does and says when a link leads out of a folder."""
import os
import subprocess

PROGRAM = os.environ["PROGRAM"]
PICTURE = b"P6\n2 1\n255\nabcdef"
SLICES = "--slice-rows 1 --format netpbm"


def run(command, cwd="."):
    """Returns the exit code, and all that was printed."""
    result = subprocess.run([PROGRAM, *command.split()], cwd=cwd, stdout=subprocess.PIPE, stderr=subprocess.STDOUT)
    return result.returncode, result.stdout.decode()


def read(path):
    with open(path, "rb") as file:
        return file.read()


def write(path, contents):
    with open(path, "wb") as file:
        file.write(contents)


for folder in ["masters", "ep"]:
    os.mkdir(folder)
write("masters/picture", PICTURE)
write("ink", b"P7 WIDTH 2 HEIGHT 1 DEPTH 2 MAXVAL 255 ENDHDR\n" + bytes(4))
assert run("encode masters/picture ink -t 0 -o masters/page.cmf") == (0, "")

os.symlink("../masters/page.cmf", "ep/page.cmf")
os.symlink("../masters/picture", "ep/001.ppm")
assert [run(f"decode page.cmf {SLICES} -o .", "ep"),
        run("encode ep ink -o coded"),
        run(f"decode masters/page.cmf {SLICES} -o ep")] == [
    (3, "comicfill: page.cmf: it links out of the output folder\n"),
    (3, "comicfill: ep/001.ppm: it links out of its folder\n"),
    (0, "")]
assert not os.path.islink("ep/001.ppm") and read("ep/001.ppm") == PICTURE
