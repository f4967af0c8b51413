import system { FakeDisk }

with Fs, Disk, FileInfo, FileControl = FakeDisk.new()

const head = "P5 {min_stored_size} 2 255\n"
const pixels: List<u8> = List.filled_by(2 * min_stored_size, at => u8(at % 251))

test "rows that are left in the file are loaded from their own place" {
  io.save("picture", concat([head, pixels]))
  source = some(io.open("picture"))
  var picture = open(source), buffer = List.filled(each(0, 3 * min_stored_size), u8(7))
  var is_solid = each(true, false)  // The rows are read on the way just if this is true.
  (first, second) = (picture.next_rows(1, edit is_solid), picture.next_rows(1, edit is_solid))
  expect first is :stored(_, _) and second is :stored(_, _)
  second.load(source, edit buffer)
  expect buffer == pixels[min_stored_size..]
  first.load(source, edit buffer)
  expect buffer == pixels[..min_stored_size]
}

// The buffer would otherwise keep a byte of the strip that was in it before.
test "rows aren't loaded from a file that has been cut short since they were passed" {
  io.save("picture", concat([head, pixels]))
  source = some(io.open("picture"))
  var picture = open(source), buffer = copy pixels, is_solid = false
  piece = picture.next_rows(2, edit is_solid)
  io.open_to_write("picture").resize(head.size + pixels.size - 1)
  expect piece.load(source, edit buffer) fails io.Error { reason: :busy, .. }
}
