#!/usr/bin/env python3
"""The built program, $PROGRAM, on PNGs of real sizes: the sample page whole and in thousands of
slices, and the widest picture.
"""
import os
import random
import resource
import sys

sys.dont_write_bytecode = True
from common import draw_sample_page, output, ppm_header, read, write
from plain_png import as_netpbm, unfiltered

WIDTH, HEIGHT = 800, 2000

# There are far more slices than it may have open.
resource.setrlimit(resource.RLIMIT_NOFILE, (64, 64))

draw_sample_page()
colors, ink = read("colors.ppm")[-3 * WIDTH * HEIGHT:], read("ink.pam")[-4 * WIDTH * HEIGHT:]
for options in ["-t 0", "--strip-rows 1", ""]:
    output(f"encode colors.ppm ink.pam {options} -o page.cmf")
    output("decode page.cmf -o page.png")
    assert os.path.getsize("page.png") < 400_000, options
assert output("decode page.cmf --format png -o -") == read("page.png")
for view in ["", "--layer ink --from 300 --rows 700"]:
    assert as_netpbm(output(f"decode page.cmf {view} --format png -o -")) == output(f"decode page.cmf {view} -o -")

write("colors.png", unfiltered(WIDTH, HEIGHT, 2, colors, level=9))
output("decode page.cmf --layer ink -o ink.png")
os.mkdir("colors")
os.mkdir("ink")
for y in range(HEIGHT):
    row = colors[3 * WIDTH * y:3 * WIDTH * (y + 1)]
    write(f"colors/ep3-{y + 7}.png", unfiltered(WIDTH, 1, 2, row) if y % 3 else ppm_header(WIDTH, 1) + row)
for number, top in enumerate(range(0, HEIGHT, 300)):
    rows = min(300, HEIGHT - top)
    write(f"ink/{number:03}.PNG", unfiltered(WIDTH, rows, 6, ink[4 * WIDTH * top:4 * WIDTH * (top + rows)]))

# A link inside the folder is a slice. A pipe and a broken link aren't.
os.rename("ink/003.PNG", "ink/moved")
os.symlink("moved", "ink/003.PNG")
os.mkfifo("ink/007.png")
os.symlink("nowhere", "ink/008.png")
for layers in ["colors.png ink.png", "colors ink", "colors ink.pam"]:
    assert output(f"encode {layers} -o -") == read("page.cmf"), layers

# Its rows are longer than a match can reach, and its noise doesn't compress.
noise = random.Random(0).randbytes(4 * 65_535 * 3)
write("wide.png", unfiltered(65_535, 3, 6, noise))
output("encode wide.png wide.png -o wide.cmf")
assert as_netpbm(output("decode wide.cmf --layer ink --format png -o -")).endswith(noise)
