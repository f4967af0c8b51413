"""What the scripts share: running the built program, $PROGRAM, and making its input files."""
import os
import subprocess
import sys

PROGRAM = os.environ["PROGRAM"]

# This only ends a test that has failed. One that passes never waits for it.
PATIENCE = 30


def run(command, data=b"", **options):
    """Runs the program to its end, with `data` down a pipe, and returns the result with all that it
    printed. The shell reads the command, so that may have redirections."""
    options = {"stdout": subprocess.PIPE, "stderr": subprocess.PIPE, **options}
    return subprocess.run(f'exec "$PROGRAM" {command}', shell=True, input=data, **options)


def output(command, data=b"", exit_code=0, **options):
    """Returns the standard output of a run that has to end with this exit code."""
    result = run(command, data, **options)
    assert result.returncode == exit_code, (command, result.returncode, result.stderr)
    return result.stdout


def start(command, **options):
    return subprocess.Popen([PROGRAM, *command.split()], **options)


def read(path):
    with open(path, "rb") as file:
        return file.read()


def write(path, *pieces):
    with open(path, "wb") as file:
        file.writelines(pieces)


def ppm_header(width, height):
    """This and `pam_header` are spelled just as the program has to write them."""
    return b"P6\n%d %d\n255\n" % (width, height)


def pam_header(width, height, channels=4):
    tuple_type = {2: b"GRAYSCALE_ALPHA", 4: b"RGB_ALPHA"}[channels]
    return b"P7\nWIDTH %d\nHEIGHT %d\nDEPTH %d\nMAXVAL 255\nTUPLTYPE %s\nENDHDR\n" % (
        width, height, channels, tuple_type)


def clear_ink(width, height):
    return pam_header(width, height, 2) + bytes(2 * width * height)


def draw_sample_page():
    """Writes README.md's sample, which is 800 by 2,000, as colors.ppm and ink.pam."""
    script = os.path.join(os.path.dirname(os.path.abspath(__file__)), "..", "demo", "draw.py")
    subprocess.run([sys.executable, script, "colors.ppm", "ink.pam"], check=True)
