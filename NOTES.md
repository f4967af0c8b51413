# Notes

## Open questions about the spec
- **Does the file hold the ink too?** The spec says that the ink is "preserved exactly", and that the command writes a color layer. I store the ink without loss, beside each strip's colors, so that a reader needs one file. The colors decode without it.
- **What is "within tolerance"?** I take it as the largest difference in red, green or blue, in levels from 0 to 255, at any one pixel of the finished page. It isn't an average.
- **Which picture formats?** The spec names none. I read and write Netpbm, which can be streamed a row at a time, and which common tools convert to and from PNG.

## Rules that must always hold
1. My ink comes back exactly as I drew it.
2. With the ink on top, no pixel of the page is further from my original than the tolerance.
3. What I painted under solid ink makes no difference to the file.
4. Each region gets the cheapest fill that was tried and that passes.
5. A reader can show any part of the episode from just the strips that it's in, and a taller episode needs no more memory.
6. A damaged file is refused. It never shows wrong colors or crashes the reader.
7. A run that fails leaves my files as they were, and no run overwrites its own input.
