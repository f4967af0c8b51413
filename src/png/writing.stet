// Writes a PNG in bands of rows that don't depend on each other, so that each can be compressed on
// its own core, and sent as soon as it's drawn. A file is `head`, the bands, and `tail`.
import ../raster { Header }
import ../zlib/adler
import ../zlib/deflate
import ./chunks
import ./filters { Filter, Step }
import ./format { ColorType }

// Some readers hold a whole chunk, or refuse a long one.
const max_chunk_size = 1 << 16

pub fn head(header: Header) -> List<u8> {
  require header.height <= chunks.max_number

  color_type: ColorType = match header.layout {
    :gray => :gray
    :gray_alpha => :gray_alpha
    :rgb => :rgb
    :rgb_alpha => :rgb_alpha
  }

  size = concat([u32(header.width).be_bytes(), u32(header.height).be_bytes()])
  var out = copy chunks.signature[..]
  chunks.add(edit out, "IHDR", size + [8, color_type.code, 0, 0, 0])
  chunks.add(edit out, "IDAT", deflate.head)
  out
}

// Replaces whole rows of pixels with their chunks. Returns their share of the checksum.
pub fn pack_band(header: Header, edit bytes: List<u8>) -> adler.Sum {
  rows = filtered(bytes, header.width * header.layout.channels, header.layout.channels)
  bytes.clear()
  for piece in deflate.part(rows).chunks(max_chunk_size) { chunks.add(edit bytes, "IDAT", piece) }
  adler.Sum.of(rows)
}

// `sum` covers all the bands.
pub fn tail(sum: adler.Sum) -> List<u8> {
  var out = List<u8>()
  chunks.add(edit out, "IDAT", deflate.tail(sum))
  chunks.add(edit out, "IEND", [])
  out
}

fn filtered(pixels: [u8], row_size: Int, step: Step) -> List<u8> {
  var out = List<u8>(), trial = List.filled(row_size, u8(0)), best = List.filled(row_size, u8(0))
  out.reserve(pixels.size + pixels.size / row_size)
  for at in 0..pixels.size by row_size {
    row = pixels[at..][..row_size]

    // The row above the first is another band's, so that row has only filters that ignore it.
    above = pixels[max(at - row_size, 0)..][..row_size]
    var choice = Filter.plain, least = Int.max_value()
    for filter in Filter.all {
      if at == 0 and filter is not :plain | :left { continue }

      filter.apply(row, above, step, edit trial)
      cost = cost_of(trial, step)
      if cost < least {
        (choice, least) = (filter, cost)
        swap(edit best, edit trial)
      }
    }

    out.push(u8(Int(choice)))
    out.extend(best)
  }

  out
}

// Zeros and repeats are what compress. On flats and gradients, counting the other bytes makes a
// file a tenth smaller than the usual sum of the differences does.
simd fn cost_of(row: [u8], step: Step) -> Int {
  var cost: u32 = 0
  for at in step..row.size {
    cost += u32(Int(row[at] != 0)) + u32(Int(row[at] != row[at - step]))
  }

  cost
}
