// A strip's colors, as bytes. They decode without the ink, and without any other strip.
import ./patches
import ./pixel { Rgb }
import ./range_coder { Damaged, Decoder, Encoder }
import ./target { Target }

pub fn encode(targets: [Target], width: Int, tolerance: u8) -> List<u8> {
  var out = Encoder(), canvas = List.filled(targets.size, pixel.paper)
  patches.write(edit out, edit canvas, targets, width, tolerance)
  out.finish()
}

pub data Decoded { pixels: List<Rgb>, patch_count: Int }

pub fn decode(bytes: [u8], width: Int, rows: Int, tolerance: u8) -> Decoded fails Damaged {
  var input = Decoder(bytes), pixels = List.filled(width * rows, pixel.paper)
  patch_count = patches.read(edit input, edit pixels, width, tolerance)
  input.finish()
  Decoded { pixels, patch_count }
}
