// Why a PNG is refused.

pub table Problem  | message: Str {
  cut_short        | "the picture is cut short"
  runs_on          | "there's more data after the PNG's end"
  wrong_checksum   | "the PNG is damaged: one of its checksums is wrong"
  bad_signature    | "the PNG's signature is damaged"
  bad_chunk        | "the PNG has a chunk that's malformed, or that's needed and unknown"
  out_of_order     | "the PNG has a chunk that's missing, repeated or out of order"
  bad_header       | "the PNG's header is malformed"
  bad_size         | "a PNG has to be 1 to 65,535 pixels wide, and 1 to 2,147,483,647 tall"
  sixteen_bits     | "a 16-bit PNG can't be read, so export it with 8 bits a channel"
  interlaced       | "an interlaced PNG can't be read, so export it with interlacing turned off"
  bad_palette      | "the PNG's palette is missing, or doesn't suit its kind of picture"
  bad_transparency | "the PNG's transparency chunk doesn't suit its kind of picture"
  not_in_palette   | "the PNG uses a color that its palette lacks"
  bad_pixels       | "the PNG's compressed pixels are malformed"
  too_few_pixels   | "the PNG has too few pixels for its size"
  too_many_pixels  | "the PNG has too many pixels for its size"
}
