#!/usr/bin/env python3
"""What the built program, $PROGRAM, does and says when a link leads out of a folder."""
import itertools
import os
import shutil
import sys

sys.dont_write_bytecode = True
from common import clear_ink, ppm_header, read, run, write

PICTURE = ppm_header(2, 1) + b"abcdef"
SLICES = "--slice-rows 1 --format netpbm"


def answer_to(command, cwd="."):
    """Returns the exit code, and all that was printed."""
    result = run(command, cwd=cwd)
    return result.returncode, (result.stdout + result.stderr).decode()


for folder in ["masters", "ep"]:
    os.mkdir(folder)
write("masters/picture", PICTURE)
write("ink", clear_ink(2, 1))
assert answer_to("encode masters/picture ink -t 0 -o masters/page.cmf") == (0, "")

os.symlink("../masters/page.cmf", "ep/page.cmf")
os.symlink("../masters/picture", "ep/001.ppm")
assert [answer_to(f"decode page.cmf {SLICES} -o .", "ep"),
        answer_to("encode ep ink -o coded"),
        answer_to(f"decode masters/page.cmf {SLICES} -o ep")] == [
    (3, "comicfill: page.cmf: it links out of the output folder\n"),
    (3, "comicfill: ep/001.ppm: it links out of its folder\n"),
    (0, "")]
assert not os.path.islink("ep/001.ppm") and read("ep/001.ppm") == PICTURE

# Every kind of link, by every way of writing it and of naming its folder. The system says where
# each one leads.
HERE = os.path.realpath(".")
os.symlink("up", "alias")
os.symlink("masters/picture", "shortcut")
FOLDERS = [("up", "."), ("./up/", "."), (f"{HERE}/up", "."), ("alias", "."), (f"{HERE}/alias", "."),
           (".", "up"), ("../up", "up")]
ENDS = ["up/picture", "up/page.cmf", "up/sub/picture", "up/sub/page.cmf", "up/sub", "up", "up/nowhere",
        "up/picture/below", "masters/picture", "masters/page.cmf", "masters", "nowhere", "shortcut", "up2/picture"]
os.mkdir("up2")
write("up2/picture", PICTURE)


def link_to(end, name, way):
    """Fills `up` afresh, with a link of this name, and returns whether that leads out of it."""
    shutil.rmtree("up", ignore_errors=True)
    shutil.copytree("masters", "up")
    shutil.copytree("masters", "up/sub")
    os.symlink(os.path.relpath(end, "up/sub"), "up/sub/hop")
    os.symlink(os.path.relpath(os.path.dirname(end) or ".", "up"), "up/door")
    os.symlink({
        "relative": os.path.relpath(end, "up"),
        "absolute": f"{HERE}/{end}",
        "roundabout": f"sub/.././/{os.path.relpath(end, 'up')}",
        "by another link": "sub/hop",
        "by a folder's link": f"door/{os.path.basename(end)}",
    }[way], f"up/{name}")
    return not f"{os.path.realpath(f'up/{name}')}/".startswith(f"{HERE}/up/")


wrong = []


def check(command, cwd, exit_code, message):
    said = answer_to(command, cwd)
    if said != (exit_code, message and f"comicfill: {message}\n"):
        wrong.append((command, cwd, end, way, said))


for (folder, cwd), end, way in itertools.product(
        FOLDERS, ENDS, ["relative", "absolute", "roundabout", "by another link", "by a folder's link"]):
    # A slice that goes out and comes back in has left its folder too.
    has_left = link_to(end, "1.ppm", way) or (end, way) == ("up", "by a folder's link")
    encode = f"encode {folder} {HERE}/ink -o {HERE}/coded"
    if has_left:
        name = "1.ppm" if folder == "." else os.path.join(folder, "1.ppm")
        check(encode, cwd, 3, f"{name}: it links out of its folder")
    elif end.endswith("picture"):
        check(encode, cwd, 0, "")

    is_old_slice = has_left or os.path.isfile("up/1.ppm")
    check(f"decode {HERE}/masters/page.cmf {SLICES} -o {folder}", cwd, 0, "")
    assert os.path.lexists("up/1.ppm") != is_old_slice, (folder, end, way)
    assert read("up/001.ppm") == read("masters/picture") == PICTURE

    if end.endswith("page.cmf"):
        leads_out = link_to(end, "input", way)
        inputs = [f"{name}/input" for name, place in FOLDERS if place == cwd]
        for source in inputs + [f"{folder}/door/page.cmf", f"{HERE}/up/door/page.cmf"]:
            if leads_out:
                check(f"decode {source} {SLICES} -o {folder}", cwd, 3, f"{source}: it links out of the output folder")
            else:
                check(f"decode {source} {SLICES} -o {folder}", cwd, 0, "")
            assert os.path.exists("up/001.ppm") != leads_out

# An input is read if its link comes back into the output folder, or if it's reached without that link.
for target, source in [("../up/page.cmf", "input"), ("../masters/page.cmf", "../masters/page.cmf"),
                       ("../masters/page.cmf", "../ep/page.cmf"), ("../masters/page.cmf", "../twin")]:
    link_to("up", "unused", "relative")
    os.symlink(target, "up/input")
    if source == "../twin":
        os.remove("up/page.cmf")
        os.symlink(f"{HERE}/masters/page.cmf", "up/twin")
        os.link("up/twin", "twin", follow_symlinks=False)
    check(f"decode {source} {SLICES} -o .", "up", 0, "")

# The limit is the same if -o names the folder by mistake.
for command in ["decode ep/page.cmf", "encode ep/page.cmf ink", "encode masters/picture ep/page.cmf"]:
    check(f"{command} -o ep", ".", 3, "ep/page.cmf: it links out of the output folder")

assert not wrong, f"{len(wrong)} runs went wrong, such as {wrong[0]} and {wrong[-1]}"
