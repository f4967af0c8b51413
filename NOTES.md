# Notes

## Rules that must always hold
1. My ink comes back exactly as I drew it.
2. With the ink on top, no pixel of the page is further from my original than the tolerance.
3. What I painted under solid ink makes no difference to the file.
4. Each region gets the cheapest fill that was tried and that passes.
5. A reader can show any part of the episode from just the strips that it's in, and a taller episode needs no more memory, beyond its list of slices. The exception is a strip whose size is damaged. That many bytes are read and held before it's refused, and the strips below it can't be found.
6. A damaged coded file or PNG is refused. It never shows wrong colors, or crashes or hangs the program. The exception is a coded file that's joined between strips from two versions with the same size, strip rows and tolerance, which shows part of each.
7. A run that fails or is stopped leaves my files as they were, and never with part of a set of slices. No run overwrites or removes its own input, be it a picture, a slice or a coded file. There are three exceptions. A forced kill, a power cut or a failing disk while slices are swapped may leave part of a set. A run that's stopped may leave hidden files of its own, and a folder that it made. And a run can't protect a file that reaches it through a pipe.
8. The same pixels give the same coded file, byte for byte, whatever their format or slicing.
9. A PNG that's drawn, or a set of slices stacked in order, holds exactly the pixels that one Netpbm picture would, with no row lost or repeated.
10. After a run that draws slices succeeds, the folder has no slice left from an earlier run. No run deletes anything of mine but old slices, which are the folder's files that are named like 001.png, even if I made them.
11. Ink that would hide every color is refused, whatever its format or slicing.

## Other rules

### Colors and regions
- Ink is laid over color by straight alpha on the stored levels, with no gamma, and rounded to the nearest level. The tolerance holds for a reader that does the same.
- Only ink with an alpha of 255 hides a color. Beneath it, `--layer colors` shows whatever was cheapest. Beneath partly clear ink, it may be further off than the tolerance, as long as the page isn't.
- A color layer with transparency is flattened onto white paper.
- The ink always comes back as RGB with alpha, with even the colors of its clear pixels kept.
- A fill's cost is the bytes that it adds to the file. White paper and the strip's last 64 fills are tried for each region too, and are free.
- A gradient or a glow has 2, 3, 5, 9 or 17 evenly spaced stops. No region crosses from one strip to the next.
- An area with under 32 visible pixels, or with the ragged outline of brushwork, isn't a region. Patches cover it. They may also cover a band of color that's under 7 pixels wide, since a region starts from a cell of 4×4 that one fill passes for. Pixels under solid ink don't count against a cell.
- Neighbors in a row that differ by over 16 levels have an edge between them, and so do those that differ by over 4 if the color on either side is flat. An outline that follows edges isn't ragged. No gradient starts from a cell of just two colors that are over 4 levels apart.

### Reading
- Data after a picture's last row, or after an episode's last strip, is refused. A PNG is checked to its end before its last row is used, so a damaged one never prints a whole coded file.
- A PNG is malformed if it breaks the standard, even where viewers would let it pass. That includes a palette that's longer than its depth can use, a transparency chunk that's out of place or beside an alpha channel, an unknown chunk that isn't optional, and bytes after the compressed pixels. An optional chunk's checksum is checked, and its contents and place aren't.
- An animated PNG is read as its still picture.
- A pixel that a PNG's transparency chunk makes clear keeps its color. Of the level that the chunk names, only the bits within the picture's depth count.
- A folder, a pipe or a link to a missing file isn't a slice, whatever its name.
- A slice's number may have any number of digits, and a lone slice needs one too. Of several gaps in the numbers, the lowest missing number is the one that's reported.
- If a slice's size or channels have changed by the time that its turn comes to be read, the run exits with 3.
- `decode` checks only the strips that it draws. In a pipe, it waits for as many bytes as a damaged size asks for, and its message may name a strip below the damaged one.

### Writing
- Output to `-` is written as it's made, so a run that fails may have printed the strips before the failure. A strip that has come down a pipe is printed without waiting for the next, so a PNG that's drawn from a pipe may be compressed to other bytes than from a file.
- A run is refused with 2 if an input is its output or one of the old slices, whether by name, by a link or by redirection.
- A PNG can't be taller than 2,147,483,647 rows, so drawing more as one picture or one slice exits with 2.

### Replacing a folder's slices
- If something that isn't an old slice, such as a folder, has a new slice's name, the run exits with 3.
- A new slice keeps the permissions of the file that had its name.
- The new slices are drawn in the hidden folder .comicfill-new, and the old ones are then put aside in .comicfill-old, so the disk needs room for both. A run that's stopped may leave those two, as may one that can't remove them once the new slices are in place, which says so and exits with 0. The next run that succeeds removes them.
- Once the swap has begun, Ctrl-C, Ctrl-\, a plain `kill`, a hangup and a limit on CPU time are ignored, and the run finishes with 0. After a forced kill there, the folder never has a mix of two sets, and part of a set lacks its first slice.
- A run that fails removes the folder if it made it, unless that has been renamed.
- If the folder is renamed during a run, or a link to it is moved, the slices go to the folder that the run opened. If that happens just as it's opened, the run may exit with 3 and change nothing.
- Runs that draw slices into the same folder take turns, by locking it. A disk that has no locks counts as one that can't be written.

### Links
- A link to a file is an old slice if it has the name of one, and so is any such link that leads out of the folder. The link is removed, and what it leads to isn't touched.
- Nothing outside a folder is looked at to follow a link that's in it. So a link leads out if it only comes back by way of another link, or if its absolute path doesn't begin with the folder's real path or the one on the command line. A slice's link also leads out if it climbs out with `..` and comes back.
