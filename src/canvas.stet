// A strip's fills, painted a band of rows at a time, so that the pixels stay in the cache while
// they're patched.
import ./blocks { lanes }
import ./borders { Run }
import ./brush { Brush }
import ./fill { Fill }
import ./raster { Width }

pub const band_rows = 8

pub type Canvas {
  pub readonly width: Width,

  // The band has the rows from `top` up to but not including `bottom`.
  pub readonly top: u16 = 0,
  pub readonly bottom: u16 = 0,

  pub readonly rows: u16,
  brushes: List<Brush>,
  runs: List<Run>,
  next_run: Size = 0,

  // The row above the band, and then the band. Each row has a spare pixel before it, and more than
  // a block of them after it.
  pixels: List<u8>,
}
  claim @top <= @bottom <= @rows <= borders.max_rows and @bottom <= @top + band_rows
  claim @pixels.size == (min(@rows, band_rows) + 1) * stride(@width)
  claim @bottom % band_rows == 0 or @bottom == @rows
  claim borders.can_paint(@runs, @width, @brushes.size)
  claim if @runs.get(@next_run) is some(next) { @bottom <= next.span.y }

// The runs have to cover the strip in reading order.
pub fn Canvas.new(fills: [Fill], take runs: List<Run>, width: Width, rows: u16) -> Canvas {
  require rows <= borders.max_rows
  proved require borders.can_paint(runs, width, fills.size)
  claim never panics
  claim result.width == width and result.rows == rows and result.bottom == 0

  pixels = List.filled((min(rows, band_rows) + 1) * stride(width), u8(0))
  Canvas { width, rows, brushes: fills.map(fill => Brush(fill)), runs, pixels }
}

inline fn stride(width: Width) -> Size { 3 * (width + lanes + 2) }

// Paints the next band, or returns false if there are no more.
pub fn Canvas.advance(edit self) -> Bool {
  claim never panics
  claim result == (old @bottom < @rows) and @width == old @width and @rows == old @rows
  claim if result { @top == old @bottom < @bottom }

  if @bottom == @rows { return false }
  size = stride(@width)
  if @bottom > 0 { @pixels.copy_items(band_rows * size, 0, size) }
  (@top, @bottom) = (@bottom, min(@bottom + band_rows, @rows))
  while @runs.get(@next_run) is some(Run { span, fill }) and span.y < @bottom {
    start = (Int(span.y) - @top + 1) * size + 3
    @brushes[fill].paint(edit @pixels[start..], span.left, span.right, span.y)
    @next_run += 1
  }

  true
}

inline fn Canvas.start_of(self, y: u16) -> Size {
  require @top <= y < @bottom
  claim never panics
  claim stride(@width) + 3 <= result <= @pixels.size - stride(@width) + 3

  (Int(y) - @top + 1) * stride(@width) + 3
}

pub inline fn Canvas.row(self, y: u16) -> [u8] { @padded_row(y)[..3 * @width] }

// With its spare pixels after it.
pub inline fn Canvas.padded_row(self, y: u16) -> [u8] { @pixels[@start_of(y)..] }

// Passes the row above and row `y`, each from the spare pixel before it. The spares beside the row
// above, and the one after row `y`, are first made copies of their neighbors.
pub inline fn Canvas.edit_row<E>(edit self, y: u16, mend: fn([u8], edit [u8]) fails E) {
  (start, size, row_size) = (@start_of(y), stride(@width), 3 * @width)
  for c in 0..3 {
    @pixels[start - size - 3 + c] = @pixels[start - size + c]
    @pixels[start - size + row_size + c] = @pixels[start - size + row_size - 3 + c]
    @pixels[start + row_size + c] = @pixels[start + row_size - 3 + c]
  }

  edit both = @pixels[start - 3 - size..start - 3 + size]
  mend(both[..size], edit both[size..])
}
