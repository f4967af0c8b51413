// Reading the two layers, as pictures or as folders of slices.
import random
import server/scenarios { CommandResult, read_file_bytes, run_command, write_file }
import ../main {
  color_pixels, contents, encode_see_through, levels_at, pam, pgm, ppm, printed, refusal,
  see_through_colors, with_layers, write_mixed_slices,
}
import ../netpbm
import ../png/reading as png

test "layers that don't fit together are refused, and nothing is written" with scenarios {
  with_layers(() => {
    colors = contents("colors")
    write_file("small", pgm(1, "x"))
    write_file("short", colors[..colors.size - 1])
    write_file("long", concat([colors, "x"]))
    expect run_command("encode small ink -o out")
      == refusal(1, "ink: the ink is 2x5, but the colors are 1x1")
    expect run_command("encode colors colors -o out")
      == refusal(1, "colors: the ink has no alpha channel, so it would hide every color")
    expect run_command("encode short ink -o out") == refusal(1, "short: the picture is cut short")
    expect run_command("encode long ink -o out")
      == refusal(1, "long: there's more data after the picture's last row")
    expect run_command("encode none ink -o out") == refusal(3, "none: no such file or folder")
    expect run_command("encode - - -o out")
      == refusal(2, "only one layer can come from standard input")
    expect run_command("encode colors ink -o out -t 256").exit_code == 2
    expect run_command("decode ink -o out")
      == refusal(1, "ink: it isn't a file that comicfill wrote")
    expect read_file_bytes("out") is none
  })
}

test "a good coded file isn't replaced from layers that are refused" with scenarios {
  with_layers(() => {
    (layers, exit_code, message) = each(
      ("short.pgm ink.pam", 1, "ink.pam: the ink is 2x3, but the colors are 2x2"),
      ("twins ink.pam", 1, "twins: the slices 01.pgm and 1.pgm have the same number"),
      ("- -", 2, "only one layer can come from standard input"),
    )

    encode_see_through()
    good = contents("7.pam")
    write_file("short.pgm", pgm(2, "abcd"))
    write_file("twins/1.pgm", pgm(2, "ab"))
    write_file("twins/01.pgm", pgm(2, "cdef"))
    expect run_command("encode {layers} -o 7.pam", input: see_through_colors)
      == refusal(exit_code, message)
    expect contents("7.pam") == good
  })
}

// Each of its two strips is large enough to be left in the file, in both layers.
const large_colors: List<u8> = ppm(128, List.filled(3 * 128 * 180, u8(200)))
const large_ink: List<u8> = pam(128, 4, List.filled(4 * 128 * 180, u8(0)))
const encode_large = "encode colors ink -o coded --strip-rows 90"

test "a large picture is refused if it's cut short or runs on" with scenarios {
  with_layers(() => {
    write_file("colors", large_colors)
    write_file("ink", large_ink)
    for layer in ["colors", "ink"] {
      whole = contents(layer)
      for missing in [1, 5000, whole.size / 2 + 5000] {
        write_file(layer, whole[..whole.size - missing])
        expect run_command(encode_large) == refusal(1, "{layer}: the picture is cut short")
      }

      write_file(layer, concat([whole, "x"]))
      expect run_command(encode_large)
        == refusal(1, "{layer}: there's more data after the picture's last row")
      write_file(layer, whole)
    }

    expect read_file_bytes("coded") is none
    expect run_command(encode_large) == CommandResult {}
    expect run_command("decode coded -o page") == CommandResult {}
    expect contents("page") == large_colors
  })
}

test "a PNG that's damaged is refused by name, and the output is left alone" with scenarios {
  with_layers(() => {
    var rng = random.new(1)
    whole = png.any_png(2, 3, color_pixels, edit rng)
    (file, reason) = each(
      (whole[..20] + [], "the picture is cut short"),
      (whole[..whole.size - 1] + [], "the picture is cut short"),
      (whole[..whole.size - 1] + [0], "the PNG is damaged: one of its checksums is wrong"),
      (whole + [0], "there's more data after the PNG's end"),
    )

    write_file("cut/1.png", file)
    write_file("out", "old")
    expect run_command("encode cut ink -o out") == refusal(1, "cut/1.png: {reason}")
    expect run_command("encode - ink -o out", input: file) == refusal(1, "standard input: {reason}")
    expect contents("out") == "old".bytes
  })
}

test "a folder's slices are stacked, and all else in it is ignored" with scenarios {
  with_layers(() => {
    write_mixed_slices()
    write_file("cut/12.png/13.ppm", ppm(2, "abcdef"))
    expect run_command("encode cut lines/ -t 0 --strip-rows 2 -o cut/a.cmf") == CommandResult {}
    expect run_command("decode cut/a.cmf -o -") == printed(ppm(2, "abcdefYZ[jklmnopqrXXXEEE"))
  })
}

// Cuts 2 by 9 pixels of noise into slices of any kind and height, and returns them as RGBA.
fn write_slices(folder: Str, channel_counts: [Int], edit rng: random.Rng) -> List<u8> {
  var whole = List<u8>(), number = rng.below(12)
  while whole.size < 8 * 9 {
    rows = 1 + rng.below(9 - whole.size / 8)
    channels = channel_counts[rng.below(channel_counts.size)]
    samples = List.filled_by(2 * rows * channels, _ => u8(rng.below(256)))
    as_png = png.any_png(2, channels, samples, edit rng)
    name = "{folder}/{number}.{["pam", "png"][rng.below(2)]}"
    write_file(name, if rng.below(2) == 0 { pam(2, channels, samples) } else { as_png })
    for at in 0..2 * rows { whole.extend(levels_at(samples, channels, at)) }
    number += 1
  }

  whole
}

test "the same pixels give the same file, whatever their format or slicing" (seed: u64)
    with scenarios {
  with_layers(() => {
    var rng = random.new(seed)
    colors = write_slices("cut", [1, 2, 3, 4], edit rng)
    ink = write_slices("lines", [2, 4], edit rng)
    write_file("colors", pam(2, 4, colors))
    write_file("ink", pam(2, 4, ink))
    write_file("ink.png", png.any_png(2, 4, ink, edit rng))
    input = png.any_png(2, 4, colors, edit rng)
    options = "--strip-rows {1 + rng.below(10)}"
    expect run_command("encode colors ink {options} -o whole") == CommandResult {}
    for layers in ["cut lines", "cut ink", "colors ink.png", "- lines"] {
      expect run_command("encode {layers} {options} -o coded", input) == CommandResult {}
      expect contents("coded") == contents("whole")
    }
  })
}

test "slices that don't make a layer are refused, and the output is left alone" with scenarios {
  with_layers(() => {
    (name, slice, message) = each(
      ("cut/ep3-13.ppm", "P5 2 1 255 xy", "cut: slice number 12 is missing"),
      ("cut/cover.ppm", "P5 2 1 255 xy", "cut: the slice cover.ppm has no number in its name"),
      ("cut/09.ppm", "P5 2 1 255 xy", "cut: the slices 09.ppm and ep3-9.ppm have the same number"),
      ("cut/12.ppm", "P5 1 1 255 x", "cut/12.ppm: its width is 1, but that of ep3-9.ppm is 2"),
      ("cut/12.ppm", "P5 2 1 255 xy", "lines: the ink is 2x4, but the colors are 2x5"),
      ("cut/12.ppm", "P5 2 4294967292 255 ", "cut: {netpbm.Problem.bad_size.message}"),
      ("cut/12.ppm", "", "cut/12.ppm: {netpbm.Problem.not_netpbm.message}"),
      ("cut/ep3-10.PPM", "P5 2 2 255 xyz", "cut/ep3-10.PPM: the picture is cut short"),
      (
        "cut/ep3-9.ppm",
        "P5 2 1 255 xyz",
        "cut/ep3-9.ppm: there's more data after the picture's last row",
      ),
      (
        "cut/ep3-011.pgm",
        "P5 2 1 255 xyz",
        "cut/ep3-011.pgm: there's more data after the picture's last row",
      ),
      (
        "lines/1.pam",
        "P5 2 1 255 xy",
        "lines/1.pam: the ink has no alpha channel, so it would hide every color",
      ),
    )

    write_mixed_slices()
    write_file(name, slice)
    write_file("out", "old")
    expect run_command("encode cut lines -o out") == refusal(1, message)
    expect contents("out") == "old".bytes
  })
}

test "a folder with no slices is refused" with scenarios {
  with_layers(() => {
    write_file("cut/1.jpg", "")
    expect run_command("encode cut ink -o out")
      == refusal(1, "cut: the folder has no slices, whose names end in .png, .ppm, .pgm or .pam")
  })
}
