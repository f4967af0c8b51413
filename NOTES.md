# Notes

## Open questions about the spec
- **Does the file hold the ink too?** The spec says that the ink is "preserved exactly", and that the command writes a color layer. I store the ink without loss, beside each strip's colors, so that a reader needs one file. The colors decode without it.
- **What is "within tolerance"?** I take it as the largest difference in red, green or blue, in levels from 0 to 255, at any one pixel of the finished page. It isn't an average.
- **Which picture formats?** The spec names none. I read and write Netpbm, which can be streamed a row at a time, and which common tools convert to and from PNG.
- **Will a reader be given files from people who mean harm?** I assume not, and accept any strip that the format allows. A made-up file of 100 KB, with good checksums, can then take 4 GB and 8 s for one strip. A limit on a strip's area would stop that, and would refuse real episodes with such strips too.
- **Should a strip's size have a checksum of its own?** It has none, so a damaged size is noticed only once that many bytes have been read and held, which may be the rest of the episode. That's an exception to rule 5. A checksum would end it, in a new format.
- **Should a strip be tied to its own episode?** Its checksum covers its place, the episode's size, the strip's height and the tolerance. So a file that's joined between strips from two versions of an episode is accepted, and shows part of each. That's an exception to rule 6. Chaining the checksums would end it, in a new format.

## Rules that must always hold
1. My ink comes back exactly as I drew it.
2. With the ink on top, no pixel of the page is further from my original than the tolerance.
3. What I painted under solid ink makes no difference to the file.
4. Each region gets the cheapest fill that was tried and that passes.
5. A reader can show any part of the episode from just the strips that it's in, and a taller episode needs no more memory.
6. A damaged file is refused. It never shows wrong colors or crashes the reader.
7. A run that fails leaves my files as they were, and no run overwrites its own input.

## Other rules
- Ink is laid over color by straight alpha on the stored levels, with no gamma, and rounded to the nearest level. The tolerance holds for a reader that does the same.
- Only ink with an alpha of 255 hides a color. Beneath it, `--layer colors` shows whatever was cheapest. Beneath partly clear ink, it may be further off than the tolerance, as long as the page isn't.
- A color layer with transparency is flattened onto white paper.
- The ink always comes back as an RGB_ALPHA PAM, with even the colors of its clear pixels kept.
- A fill's cost is the bytes that it adds to the file. White paper and the strip's last 64 fills are tried for each region too, and are free.
- A gradient or a glow has 2, 3, 5, 9 or 17 evenly spaced stops. No region crosses from one strip to the next.
- An area with under 32 visible pixels, or with the ragged outline of brushwork, isn't a region. Patches cover it. They may also cover a band of color that's under 7 pixels wide, since a region starts from a cell of 4×4 that one fill passes for. Pixels under solid ink don't count against a cell.
- Data after a picture's last row, or after an episode's last strip, is refused.
- `decode` checks only the strips that it draws, and `info` checks them all.
- A strip that has come down a pipe is drawn without waiting for the next.
- A strip whose size is damaged is refused once that many bytes have been read or the input has ended, so in a pipe it waits for them. The strips below it can't be found, and the message may name one of those.
- Output to `-` is written as it's made, so a run that fails may have printed the strips before the failure.
- A run that's interrupted or killed may leave a hidden, unfinished file beside its output. The next run with that output removes it.
- A run is refused if its output is one of its inputs, whether by name, by a link or by redirection. It can't see what feeds a pipe, as in `cat a | comicfill decode - -o a`, and a shell's `>` has emptied the file before the run starts.
