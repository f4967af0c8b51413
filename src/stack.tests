import system { FakeDisk }

with Fs, Disk, FileInfo, FileControl = FakeDisk.new()

// The episode's size would otherwise no longer be that of its slices.
test "a slice isn't read if its header has changed since the folder was measured" {
  io.make_folders("cut")
  io.save("cut/1.pgm", "P5 1 1 255 a")
  io.save("cut/2.pgm", "P5 1 2 255 bc")
  var layer = Input.at("cut").open(none)
  io.save("cut/2.pgm", each("P5 1 1 255 b", "P5 2 2 255 bcde", "P6 1 2 255 bcdefg"))
  expect layer.next_rows(3) fails io.Error { reason: :changed, .. }
}
