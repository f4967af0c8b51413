#!/bin/sh
# Runs the built program, $PROGRAM, through real pipes. It starts in an empty folder.
set -eu

printf 'P6\n2 1\n255\nabcdef' > colors.ppm
printf 'P7\nWIDTH 2\nHEIGHT 1\nDEPTH 4\nMAXVAL 255\nTUPLTYPE RGB_ALPHA\nENDHDR\nuvw\000xyz\377' > ink.pam
printf 'P6\n2 1\n255\nabcxyz' > expected.ppm

cat colors.ppm | "$PROGRAM" encode - ink.pam -t 0 -o - | "$PROGRAM" decode - -o - > page.ppm
cmp page.ppm expected.ppm

"$PROGRAM" encode colors.ppm ink.pam -o episode.cmf
"$PROGRAM" decode episode.cmf --layer ink -o back.pam
cmp back.pam ink.pam

# A layer that's redirected to standard input is still an input.
cp colors.ppm kept.ppm
status=0
"$PROGRAM" encode - ink.pam -o colors.ppm < colors.ppm || status=$?
cmp colors.ppm kept.ppm
test $status = 2
