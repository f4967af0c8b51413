import system { FakeDisk }

with Fs, Disk, FileInfo, FileControl = FakeDisk.new()

// The episode's size would otherwise no longer be that of its slices.
test "a slice isn't read if its header has changed since the folder was measured" {
  io.make_folders("cut")
  io.save("cut/1.pgm", "P5 1 1 255 a")
  io.save("cut/2.pgm", "P5 1 2 255 bc")
  var layer = Input.at("cut").open(:colors)
  io.save("cut/2.pgm", each("P5 1 1 255 b", "P5 2 2 255 bcde", "P6 1 2 255 bcdefg"))
  expect layer.stack.next_rows(3) fails io.Error { reason: :changed, .. }
}

// Each row is large enough to be left in the file.
test "ink is solid until a band shows a color, and bands that were looked at can be loaded" {
  (width, rows) = (8192, 3)
  var pixels = List.filled(4 * width * rows, u8(255))
  pixels[2 * 4 * width - 1] = 254
  io.save("ink", concat(["P7 WIDTH {width} HEIGHT {rows} DEPTH 4 MAXVAL 255 ENDHDR\n", pixels]))
  var layer = Input.at("ink").open(:ink), bands = List<Band>(), loaded = List<u8>()
  for y in 0..rows {
    bands.append(layer.stack.next_rows(1))
    expect layer.stack.is_solid_ink == (y == 0)
  }

  expect bands.all(band => band.piece is :stored(_, _))
  layer.loader.load(bands, edit loaded)
  expect loaded == pixels
}
