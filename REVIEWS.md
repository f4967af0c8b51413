# Reviews

## 2027-01-09, of 3743bff

### Bugs, worst first

The commands use README.md's sample page, as colors.ppm, ink.pam and page.cmf. A pause in a pipe
stands for a long run, so that they give the same answer each time.

**1. If the output folder is renamed or its link is moved during a run, old slices stay among the
new ones, and it exits with 0.**

    comicfill decode page.cmf --layer colors --slice-rows 400 -o ep1    # 5 old slices
    comicfill decode page.cmf --slice-rows 1000 -o ep2                  # 2 slices
    ln -s ep1 latest
    (head -c 30000 page.cmf; sleep 1; tail -c +30001 page.cmf) |
      comicfill decode - --slice-rows 1000 -o latest &
    sleep 0.4; ln -sfn ep2 latest; wait $!

- Right answer: one folder gets just the two new slices, or the run fails and changes nothing. The
  ticket and rule 12 of NOTES.md leave no old slice after a run that succeeds, and README.md says
  that two revisions are never mixed.
- What it did: exited with 0, without a word. ep1 has the new 001.png and 002.png, and then the old
  003.png to 005.png, so it looks whole and has the old ending.
- It needs no link. With old .ppm slices in up, `mv up sent; mkdir up` during a run into up exits
  with 0, and leaves up empty and both sets in sent. If a second run draws into up in place of the
  `mkdir`, sent is mixed too.
- It can also delete what isn't a slice. When ep1/003.png was a folder with a file in it, and ep2
  had just a slice 003.png, that folder and its file were deleted, and the run exited with 0.

**2. A good run fails if it waits its turn behind one that made the folder and then failed.**

    (head -c 30000 page.cmf; sleep 1) | comicfill decode - --slice-rows 700 -o new &
    sleep 0.3; comicfill decode page.cmf --slice-rows 700 -o new

- Right answer: the first exits with 1, and the second draws three slices. Runs take turns
  (NOTES.md), and a missing folder is made. That's what happens if the folder was there before.
- What it did: the second exited with 3, "new/.comicfill-new: no such file or folder", and there
  was no folder afterwards. That was so in five tries of five.

**3. `--slice-rows` can't read a coded file that's reached by a link in the output folder.**

    mkdir masters ep; cp page.cmf masters; cd ep; ln -s ../masters/page.cmf page.cmf
    comicfill decode page.cmf --slice-rows 700 -o .

- Right answer: three slices. The file is named on the command line and isn't an old slice, and
  README.md's limit on links is only for `encode`'s slices. `-o page.png` and `-o up` both read it.
- What it did: exited with 3, "page.cmf: access is denied", after advice to edit package.stet. A
  link to the file's folder, as in `decode masters-link/page.cmf … -o .`, does the same.

**4. `encode` refuses a folder for two kinds of link that it's said to allow.** Nothing is lost.

- Input: a folder of slices, up, in which 002.png is a link to ../up/x.dat. README.md says that a
  slice may be a link to a file in its folder, so it should be coded, as it is when the link gives
  the absolute path. It exited with 3, "access is denied".
- Input: a whole set of slices, and a link 5.png that leads to itself. NOTES.md says that a broken
  link isn't a slice, and `decode` treats this one so. It exited with 3, "the path or the operation
  is invalid".

### For the owner to decide

I saw each of these. They keep to what's written, but could hurt a user.

- **Drawing slices into the folder of the artist's own slices deletes them for good,** if they're
  named like 001.png. `encode colors ink.pam -o e.cmf` and then
  `decode e.cmf --slice-rows 1280 -o colors` replaced five slices of the color layer with two of
  the page, and exited with 0. The ticket asks for that, but one wrong `-o` loses the originals.
- **Slices that are replaced while `encode` reads them give a mix of two revisions,** and it exits
  with 0. Only a change of size or channels is noticed. When `decode --slice-rows` redrew the
  folder meanwhile, the coded file had the old top and the new bottom.
- **Ctrl-C during the final renames leaves part of a set,** as NOTES.md's open question says of a
  kill. It left 1,495 of 2,000 old slices, without the first. Drawing again puts it right.
- **A run can't see what feeds its pipe.** `cat a | comicfill decode - -o a` overwrote the coded
  file, and so did `cat up/1.png | comicfill decode - --slice-rows 700 -o up`.

Of README.md's three settled limits of the coded file, a joined file is still accepted and a strip's
damaged size is still refused. I didn't try a made-up strip again.

### Tried, with no bug found

- 7,500 drawn pages, up to 65,535 wide, of 22 kinds of color under 11 kinds of ink, at tolerances
  from 0 to 255 and strips of 1 to 1,024 rows. By a compositor of my own, every pixel was within the
  tolerance. The ink came back exactly, and changing the hidden colors changed no byte.
- Slices of each of those, with a random layer, `--from`, `--rows` and height, from a file or a
  pipe, and over the last page's slices. Their names and pixels were right, with zlib reading the
  PNGs. For a quarter of the pages, the ink's slices were coded again, and gave the same file.
- 66 strips of 16,000×1,024, with tones, dither, noise and thin stripes. None took over 5 s.
- 1,271 runs in which one file call failed or the program was killed at one, by strace. Each left
  the folder as NOTES.md says, and the next run put it right.
- Six runs at once into a missing folder, 60 times. Names that aren't UTF-8, folders and pipes with
  a slice's name, one folder inside another, a limit on a file's size, the ends of `--slice-rows`'s
  range, and `encode` piped into `decode` on one folder.

I read the PNG reader but gave it no damaged files. I tried no power cut, no user without
permissions, and no artist's pages.
