// What `--slice-rows` draws, and what it refuses.
import server/scenarios { CommandResult, run_command, write_file }
import ../container
import ../decoding { Layer }
import ../main {
  contents, encode_it, encode_tall, files_in, ink_pam, pam, pgm, ppm, printed, refusal, with_layers,
}
import ../netpbm
import ../png/chunks
import ../png/reading as png
import ../raster

test "an episode's slices replace the old ones, and can be coded again" with scenarios {
  with_layers(() => {
    write_file("c.ppm", ppm(2, "abcdefghijklmnopqrstuvwxyz0123"))
    write_file("i.pam", ink_pam(2, "ABC\0DEF\0000@GHI\0JKL\0MNO\0PQR\0STU\0VWX\0000\u{7f}"))
    write_file("row.ppm", ppm(2, "abcdef"))
    for name in ["001.png", "003.png", "0002.ppm"] { write_file("up/{name}", "an old slice\n") }
    write_file("up/5.clear", ink_pam(2, "\0".repeat(40)))
    for command in [
      "encode c.ppm i.pam -t 0 --strip-rows 2 -o a.cmf",
      "decode a.cmf --slice-rows 3 -o up",
      "encode up up/5.clear -t 0 -o b.cmf",
      "decode a.cmf --layer ink --from 1 --slice-rows 3 --format netpbm -o new",
      "encode row.ppm new/002.pam -t 0 -o c.cmf",
    ] {
      expect run_command(command) == CommandResult {}
    }

    expect files_in("up").keys().sorted().join(" ") == "001.png 002.png 5.clear"
    expect run_command("decode b.cmf -o -") == printed(ppm(2, "abcdefYZ[jklmnopqrstuvwxyz0112"))
    expect run_command("decode c.cmf --layer ink -o -") == printed(ink_pam(2, "VWX\0000\u{7f}"))
  })
}

test "in the working folder too, an old slice is removed and a folder with such a name is kept"
    with scenarios {
  with_layers(() => {
    write_file("004.ppm", ppm(1, "old"))
    write_file("003.ppm/keep.pgm", pgm(1, "k"))
    write_file("dot.pam", pam(1, 2, "\0\0"))
    expect run_command(encode_it) == CommandResult {}
    expect run_command("decode coded --slice-rows 3 --format netpbm -o .") == CommandResult {}
    expect run_command("encode 003.ppm/keep.pgm dot.pam -o c.cmf") == CommandResult {}
    expect run_command("encode 004.ppm dot.pam -o c.cmf")
      == refusal(3, "004.ppm: no such file or folder")
  })
}

// Draws one picture, cuts it up by hand, and compares that with the slices in both formats.
fn expect_slices(options: Str, slice_rows: Int) {
  expect run_command("decode coded {options} -o view") == CommandResult {}
  (whole, header_size) = netpbm.parse_header(contents("view"))
  row_size = whole.width * whole.layout.channels
  var as_netpbm = Map<Text, List<u8>>(), as_png = Map<Text, List<u8>>()
  for rows in contents("view")[header_size..].chunks(slice_rows * row_size) {
    number = (as_png.size + 1).zero_pad(3)
    slice = concat([netpbm.head(raster.Header { ..whole, height: rows.size / row_size }), rows])
    as_netpbm["{number}.{if options.contains("ink") { "pam" } else { "ppm" }}"] = slice
    as_png["{number}.png"] = slice
  }

  cut = "{options} --slice-rows {slice_rows} -o up.ppm"
  expect run_command("decode - {cut} --format netpbm", input: contents("coded")) == CommandResult {}
  expect files_in("up.ppm") == as_netpbm
  expect run_command("decode coded {cut}") == CommandResult {}
  expect as_png == Map.of(files_in("up.ppm").entry_list(), file => {
    (header, pixels) = png.pixels_in(file.value)
    (file.key, concat([netpbm.head(header), pixels]))
  })
}

test "slices of any rows of any layer hold what one picture would" with scenarios {
  with_layers(() => {
    (layer, slice_rows) = (each(Layer.all), each(1..=6))
    expect run_command(encode_it) == CommandResult {}
    for top in 0..5 {
      for rows in 1..=6 - top {
        expect_slices("--layer {layer.name} --from {top} --rows {rows}", slice_rows)
      }
    }
  })
}

test "slices that are drawn at the same time come out in order" with scenarios {
  with_layers(() => {
    encode_tall()
    expect_slices(each("", "--from 76", "--from 300 --rows 513"), each(100, 256, 700))
  })
}

test "slices that can't be drawn are refused, and the folder is left alone" with scenarios {
  with_layers(() => {
    (options, exit_code, message) = each(
      ("coded -o -", 2, "--slice-rows needs a folder for --out, not -"),
      ("missing -o -", 2, "--slice-rows needs a folder for --out, not -"),
      ("coded -o up --from 5", 2, "--from is past the last row, which is 4"),
      ("up/7.pam -o up", 2, "the slices in --out would overwrite an input"),
      ("coded -o coded", 2, "--out would overwrite an input"),
      ("short -o up", 1, "short: strip 2 is cut short"),
      ("long -o up", 1, "long: there's more data after the last strip"),
      ("coded -o ink", 3, "ink: it isn't a folder"),
      ("coded -o up/no/parent", 3, "up/no/parent: no such file or folder"),
    )

    expect run_command(encode_it) == CommandResult {}
    coded = contents("coded")
    write_file("up/001.png", "old")
    write_file("up/7.pam", coded)
    write_file("short", coded[..coded.size - 1])
    write_file("long", concat([coded, "x"]))
    before = files_in("up")
    expect run_command("decode {options} --slice-rows 2") == refusal(exit_code, message)
    expect files_in("up") == before
  })
}

test "a slice may have as many rows as --rows may, if its format can hold them" with scenarios {
  with_layers(() => {
    expect run_command(encode_it) == CommandResult {}
    expect_slices("", 0xffff_ffff)
    for rows in [0, 1 << 32] {
      expect run_command("decode coded --slice-rows {rows} -o up").exit_code == 2
    }

    header = container.Header { width: 1, height: 0xffff_ffff, strip_rows: 1, tolerance: 0 }
    write_file("coded", header.bytes())
    expect run_command("decode coded --slice-rows {1 << 31} -o up")
      == refusal(2, "a PNG can't have more than 2,147,483,647 rows, so use fewer --slice-rows")
    for options in ["1", "{chunks.max_number}", "{1 << 31} --format netpbm"] {
      expect run_command("decode coded -o up --slice-rows {options}")
        == refusal(1, "coded: strip 0 is cut short")
    }
  })
}
