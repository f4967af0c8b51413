#!/usr/bin/env python3
"""No run of the built program, $PROGRAM, changes its own input, however the two files reach it."""
import itertools
import os
import socket
import sys

sys.dont_write_bytecode = True
from common import output, pam_header, ppm_header, read, run, write

# Each way to pass a file: the operand, and the shell's redirection.
NAMES = [("{}", ""), ("./{}", ""), ("{}.link", ""), ("{}.twin", "")]
WAYS_IN = NAMES + [("-", "< {}"), ("-", "< {}.twin"), ("-", "<> {}"), ("/dev/stdin", "< {}")]
PRINTED = [("-", ">> {}"), ("-", "1<> {}"), ("-", ">> {}.twin")]
WAYS_OUT = NAMES + PRINTED + [("/dev/stdout", ">> {}")]

JOBS = [
    ("encode {} ink -o {}", "colors", WAYS_OUT),
    ("encode colors {} -o {}", "ink", WAYS_OUT),
    ("decode {} -o {}", "coded", WAYS_OUT),
    ("info {}", "coded", PRINTED),
]


def write_with_links(files):
    """Gives each file a symbolic link and a hard one too."""
    for name, contents in files.items():
        for old in filter(os.path.lexists, [name, name + ".link", name + ".twin"]):
            os.remove(old)
        write(name, contents)
        os.symlink(name, name + ".link")
        os.link(name, name + ".twin")


inputs = {"colors": ppm_header(2, 1) + b"abcdef", "ink": pam_header(2, 1, 2) + b"u\0v\0"}
write_with_links(inputs)
inputs["coded"] = output("encode colors ink -t 0 -o -")

wrong = []
for job, source, ways_out in JOBS:
    write_with_links(inputs)
    expected = output(job.format(source, "-"))
    for (operand, feed), (out, drain), target in itertools.product(WAYS_IN, ways_out, [source, "other"]):
        write_with_links({**inputs, "other": b""})
        command = f"{job.format(operand.format(source), out.format(target))} {feed.format(source)} {drain.format(target)}"
        result = run(command)
        if target == source:
            is_right = result.returncode == 2 and result.stderr.endswith(b" would overwrite an input\n")
        else:
            is_right = result.returncode == 0 and read(target if drain else out.format(target)) == expected
        if not (is_right and all(read(name) == contents for name, contents in inputs.items())):
            wrong.append(command)
assert not wrong, f"{len(wrong)} runs went wrong, such as {wrong[0]} and {wrong[-1]}"

# A slice is an input too, though only its folder is named.
os.mkdir("cut")
for layer, job in [("colors", "encode cut ink -o {} {}"), ("ink", "encode colors cut -o {} {}")]:
    for out, drain in WAYS_OUT:
        write_with_links({"slice": inputs[layer]})
        os.link("slice", "cut/1.pam")
        for target in ["slice"] + ["cut/1.pam"] * ("{}." not in out + drain):
            result = run(job.format(out.format(target), drain.format(target)))
            assert result.returncode == 2 and result.stderr.endswith(b" would overwrite an input\n"), result
            assert read("cut/1.pam") == inputs[layer]
        os.remove("cut/1.pam")

# One socket may be both streams, since what's written to it isn't what's read.
ours, theirs = socket.socketpair()
ours.sendall(inputs["coded"])
ours.shutdown(socket.SHUT_WR)
assert run("decode - -o -", data=None, stdin=theirs, stdout=theirs).returncode == 0
theirs.close()
assert ours.makefile("rb").read() == inputs["colors"]
