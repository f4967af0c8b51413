// Draws the episode that time.py times, as the two layers that comicfill takes. Its panels have a
// few dozen shapes in flat colors under soft-edged ink, against gradients and glows. About one in
// five has airbrush, grain or halftone dots.
import cli
import io
import ./panels

// Draws a webcomic episode, 800 pixels wide, whose panels all differ.
data Options {
  colors: cli.File,
  ink: cli.File,
  rows: Rows = 200_000,  // how tall it is
  seed: u32 = 1,         // which episode to draw
}

type Rows = Int where 1 <= it <= 10_000_000

Options is cli.Cli { colors as "COLORS", ink as "INK" }

const width = 800

fn main() -> u8 {
  options = cli.read<Options>("episode") catch e { return cli.report(e) }
  io.save_with(options.colors.path(), add_colors => io.save_with(options.ink.path(), add_ink => {
    add_colors("P6\n{width} {options.rows}\n255\n")
    add_ink("P7\nWIDTH {width}\nHEIGHT {options.rows}\nDEPTH 4\nMAXVAL 255\n")
    add_ink("TUPLTYPE RGB_ALPHA\nENDHDR\n")
    var rows_left = Int(options.rows), seed = u64(options.seed) << 32
    while rows_left > 0 {
      panel = panels.draw(width, seed)
      rows = min(panel.rows, rows_left)
      add_colors(panel.colors[..3 * width * rows])
      add_ink(panel.ink[..4 * width * rows])
      rows_left -= rows
      seed += 1
    }
  }))

  0
}
