import random
import ./reading

// Slopes with a little noise, so that each filter gets chosen for some rows.
fn any_samples(header: Header, edit rng: random.Rng) -> List<u8> {
  row_size = header.width * header.layout.channels
  (across, down, noise) = (rng.below(3), rng.below(3), 1 << rng.below(9))
  List.filled_by(row_size * header.height, at => {
    u8.wrap(across * (at % row_size) + down * (at / row_size) + rng.below(noise))
  })
}

fn written(header: Header, samples: [u8], band_rows: Int) -> List<u8> {
  var file = head(header), sum = adler.Sum.new()
  for rows in samples.chunks(band_rows * header.width * header.layout.channels) {
    var band = copy rows
    sum = sum.then(pack_band(header, edit band))
    file.append(band)
  }

  file + tail(sum)
}

test "a picture that's written in bands reads back" (seed: u64) {
  var rng = random.new(seed)
  header = Header {
    width: 1 + rng.below(20),
    height: 1 + rng.below(12),
    layout: each(:rgb, :rgb_alpha),
  }

  samples = any_samples(header, edit rng)
  expect reading.pixels_in(written(header, samples, 1 + rng.below(12))) == (header, samples)
}

test "a band that takes several chunks reads back" {
  var rng = random.new(1)
  header = Header { width: max_chunk_size / 4, height: 3, layout: :rgb_alpha }
  samples = List.filled_by(3 * max_chunk_size, _ => u8(rng.below(256)))
  expect reading.pixels_in(written(header, samples, 2)) == (header, samples)
}
