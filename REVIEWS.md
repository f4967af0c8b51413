# Reviews

## 2027-01-09, of 3743bff

### Bugs, worst first

The commands use README.md's sample page, as colors.ppm, ink.pam and page.cmf. A pause in a pipe
stands for a long run, so that they give the same answer each time.

**1. If the output folder is renamed or its link is moved during a run, old slices stay among the
new ones, and it exits with 0.**

    comicfill decode page.cmf --layer colors --slice-rows 400 -o ep1    # 5 old slices
    comicfill decode page.cmf --slice-rows 1000 -o ep2                  # 2 slices
    ln -s ep1 latest
    (head -c 30000 page.cmf; sleep 1; tail -c +30001 page.cmf) |
      comicfill decode - --slice-rows 1000 -o latest &
    sleep 0.4; ln -sfn ep2 latest; wait $!

- Right answer: one folder gets just the two new slices, or the run fails and changes nothing. The
  ticket and rule 12 of NOTES.md leave no old slice after a run that succeeds, and README.md says
  that two revisions are never mixed.
- What it did: exited with 0, without a word. ep1 has the new 001.png and 002.png, and then the old
  003.png to 005.png, so it looks whole and has the old ending.
- It needs no link. With old .ppm slices in up, `mv up sent; mkdir up` during a run into up exits
  with 0, and leaves up empty and both sets in sent. If a second run draws into up in place of the
  `mkdir`, sent is mixed too.
- It can also delete what isn't a slice. When ep1/003.png was a folder with a file in it, and ep2
  had just a slice 003.png, that folder and its file were deleted, and the run exited with 0.

**2. A good run fails if it waits its turn behind one that made the folder and then failed.**

    (head -c 30000 page.cmf; sleep 1) | comicfill decode - --slice-rows 700 -o new &
    sleep 0.3; comicfill decode page.cmf --slice-rows 700 -o new

- Right answer: the first exits with 1, and the second draws three slices. Runs take turns
  (NOTES.md), and a missing folder is made. That's what happens if the folder was there before.
- What it did: the second exited with 3, "new/.comicfill-new: no such file or folder", and there
  was no folder afterwards. That was so in five tries of five.

**3. `--slice-rows` can't read a coded file that's reached by a link in the output folder.**

    mkdir masters ep; cp page.cmf masters; cd ep; ln -s ../masters/page.cmf page.cmf
    comicfill decode page.cmf --slice-rows 700 -o .

- Right answer: three slices. The file is named on the command line and isn't an old slice, and
  README.md's limit on links is only for `encode`'s slices. `-o page.png` and `-o up` both read it.
- What it did: exited with 3, "page.cmf: access is denied", after advice to edit package.stet. A
  link to the file's folder, as in `decode masters-link/page.cmf … -o .`, does the same.

**4. `encode` refuses a folder for two kinds of link that it's said to allow.** Nothing is lost.

- Input: a folder of slices, up, in which 002.png is a link to ../up/x.dat. README.md says that a
  slice may be a link to a file in its folder, so it should be coded, as it is when the link gives
  the absolute path. It exited with 3, "access is denied".
- Input: a whole set of slices, and a link 5.png that leads to itself. NOTES.md says that a broken
  link isn't a slice, and `decode` treats this one so. It exited with 3, "the path or the operation
  is invalid".

### For the owner to decide

I saw each of these. They keep to what's written, but could hurt a user.

- **Drawing slices into the folder of the artist's own slices deletes them for good,** if they're
  named like 001.png. `encode colors ink.pam -o e.cmf` and then
  `decode e.cmf --slice-rows 1280 -o colors` replaced five slices of the color layer with two of
  the page, and exited with 0. The ticket asks for that, but one wrong `-o` loses the originals.
- **Slices that are replaced while `encode` reads them give a mix of two revisions,** and it exits
  with 0. Only a change of size or channels is noticed. When `decode --slice-rows` redrew the
  folder meanwhile, the coded file had the old top and the new bottom.
- **Ctrl-C during the final renames leaves part of a set,** as NOTES.md's open question says of a
  kill. It left 1,495 of 2,000 old slices, without the first. Drawing again puts it right.
- **A run can't see what feeds its pipe.** `cat a | comicfill decode - -o a` overwrote the coded
  file, and so did `cat up/1.png | comicfill decode - --slice-rows 700 -o up`.

Of README.md's three settled limits of the coded file, a joined file is still accepted and a strip's
damaged size is still refused. I didn't try a made-up strip again.

### Tried, with no bug found

- 7,500 drawn pages, up to 65,535 wide, of 22 kinds of color under 11 kinds of ink, at tolerances
  from 0 to 255 and strips of 1 to 1,024 rows. By a compositor of my own, every pixel was within the
  tolerance. The ink came back exactly, and changing the hidden colors changed no byte.
- Slices of each of those, with a random layer, `--from`, `--rows` and height, from a file or a
  pipe, and over the last page's slices. Their names and pixels were right, with zlib reading the
  PNGs. For a quarter of the pages, the ink's slices were coded again, and gave the same file.
- 66 strips of 16,000×1,024, with tones, dither, noise and thin stripes. None took over 5 s.
- 1,271 runs in which one file call failed or the program was killed at one, by strace. Each left
  the folder as NOTES.md says, and the next run put it right.
- Six runs at once into a missing folder, 60 times. Names that aren't UTF-8, folders and pipes with
  a slice's name, one folder inside another, a limit on a file's size, the ends of `--slice-rows`'s
  range, and `encode` piped into `decode` on one folder.

I read the PNG reader but gave it no damaged files. I tried no power cut, no user without
permissions, and no artist's pages.

## 2027-01-09, second review, of 582d219

The code is as it was for the review above, so its four bugs stand. This one looked where that one
didn't. It found three small bugs, and none of them loses data or gives a wrong pixel.

### Bugs, worst first

**5. Straight, flat stripes of two close colors are stored as patches, in up to 150 times the
bytes.** They could be a striped shirt or wallpaper with no outline.

    python3 -c 'import sys; sys.stdout.buffer.write(b"P5 800 256 255\n"
      + bytes(200 + x // 8 % 2 * 16 for x in range(800)) * 256)' > stripes.pgm
    python3 -c 'import sys; sys.stdout.buffer.write(
      b"P7 WIDTH 800 HEIGHT 256 DEPTH 2 MAXVAL 255 ENDHDR\n" + bytes(409600))' > clear.pam
    comicfill encode stripes.pgm clear.pam -o - | comicfill info -

- Right answer: two flat fills and no patches. SPEC.md keeps patches for painted effects. NOTES.md
  adds areas of under 32 pixels, ragged ones, and bands under 7 pixels wide. These stripes are
  straight, 8 wide and 2,048 pixels each. With 17 in place of the 16, the colors take 49 bytes.
- What it did: 1,600 patches and 7,229 bytes, which is twice the size of the page drawn as a PNG.
- It's so for upright stripes from 7 to 12 pixels wide, whose colors are 6 or 16 levels apart. At 13
  wide, or lying across the page, they take under 40 bytes. Checks of 8×8 take 23,087 bytes when
  they're 16 levels apart, and 924 at 17. Checks of 12×12 and 14×14 are patched too.

**6. A strip that has come down a pipe is held back if `-o` names a pipe.**

    (head -c 10000 page.cmf; sleep 2; tail -c +10001 page.cmf) |
      comicfill decode - --format png -o >(cat > seen.png) &
    sleep 1; wc -c seen.png

- Right answer: the first strip's 20,319 bytes, as with `-o - | cat > seen.png`. NOTES.md says that
  such a strip is drawn without waiting for the next, and README.md says that it's drawn at once.
- What it did: seen.png was empty until more strips came. With a pipe from `mkfifo`, and the strips
  sent one at a time, nothing came out until the third. The finished picture has its full size.

**7. If two runs with one output are interrupted, a hidden file stays beside it for good.**

    for run in 1 2; do
      (head -c 30000 page.cmf; sleep 1) | timeout -s INT 0.5 comicfill decode - -o a.ppm &
    done; wait
    comicfill decode page.cmf -o a.ppm; ls -lA

- Right answer: no hidden file. NOTES.md says that the next run with that output removes it.
- What it did: .a.ppm.….saving~ was removed, but .a.ppm.…-2.saving~, of 3.6 MB, was still there
  after three good runs. Of three runs that were killed, two left theirs.

### For the owner to decide

I saw each of these. They keep to what's written, but could hurt a user.

- **Ink that's exported on its white background loses every color, with exit 0,** if the picture
  has an alpha channel. The sample page's ink, made solid all over, gave a file with no fills or
  patches, which replaced the good one. The same ink with no alpha channel is refused, because "it
  would hide every color".
- **Making the artist's slices read-only doesn't save them from a wrong `-o`.** `--slice-rows`
  replaced or removed four read-only slices, and exited with 0. A single read-only output is refused
  with 3.
- **An episode is cut short, with exit 0, if each layer's last slice is a broken link.** The sample
  page in three slices was coded as 1,400 rows of its 2,000.
- **A Netpbm layer that's exported again in place, while `encode` reads it, gives a mix of two
  revisions,** as slices do. It exits with 0. One that's only cut short is noticed.
- **`encode -o -` prints a whole, valid coded file for a Netpbm layer that runs on,** and then exits
  with 1. If the header's lines end in CR LF, that file's colors are all shifted by a byte, and the
  next command in the pipe takes it as good. A damaged PNG never gets that far.

README.md's limit on a strip's area is as it says. A made-up file of 100 KB took 3 GB and 5 s.

### Tried, with no bug found

- 40,000 small PNGs of every kind, two thirds of them damaged or malformed, as a file, a slice or a
  pipe. It agreed with a strict reader of my own on which to refuse, and on the pixels of the rest.
- 4,952 PNGs from other programs, with PngSuite's among them. It refused 17 that are 16-bit,
  interlaced or damaged. The others had the pixels that Go's reader gives, kept to the tolerance as
  colors, and came back exactly as ink, in a PNG that Go read.
- 14,000 more drawn pages, in 25 million strips, with parts of those PNGs as color and ink, and with
  colors at the edge of the tolerance. None crashed the encoder or was out of tolerance.
- 1,200 pages of one known gradient or glow. From a tolerance of 1 to 8, each that spanned the page
  became one fill. A wobbly border under solid ink became one straight step.
- 6,000 made-up strips with good checksums, through `info` and every layer. None crashed.
- Layers of 4.8 and 6.4 GB, an episode of 2,147,483,700 rows, and `encode` of 50,000 slices. None
  took over 50 MB.
- The sample page gives the same bytes on one to four cores, and without AVX-512. bench/'s episode
  has the bytes and the speed that it had before `--slice-rows`.
- Files and folders that can't be read or written, as root without its power to ignore their modes.
  Closed and full outputs, inputs that are named pipes or partly read, odd file names, two runs with
  one output, and odd Netpbm headers. Two that the standard allows are refused as malformed, which
  loses nothing. One had a vertical tab and a form feed, and one a comment right after the 255.

I tried no power cut, no disk that's shared over a network, and no artist's pages.
