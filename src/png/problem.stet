// Why a PNG is refused.

pub table Problem | message: Str {
  cut_short       | "the picture is cut short"
  runs_on         | "there's more data after the PNG's end"
  wrong_checksum  | "the PNG is damaged: one of its checksums is wrong"
  bad_signature   | "the PNG's signature is damaged"
  bad_chunk       | "the PNG has a chunk that's malformed, or that's needed and unknown"
  out_of_order    | "the PNG has a chunk that's missing, repeated or out of order"
}
