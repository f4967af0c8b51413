// These tests run the real main on a simulated machine.
import file_details
import random
import server/scenarios {
  CommandResult, check_all_or_nothing, check_concurrent, read_file_bytes, run_command,
  start_command, write_file,
}
import sim
import unix { SignalKind }
import ./container
import ./netpbm
import ./png/reading as png

// These four make a Netpbm file without the program's help. It's as tall as its samples make it.
fn pgm(width: Int, samples: [u8]) -> List<u8> {
  concat(["P5\n{width} {samples.size / width}\n255\n", samples])
}

fn ppm(width: Int, samples: [u8]) -> List<u8> {
  concat(["P6\n{width} {samples.size / (3 * width)}\n255\n", samples])
}

fn pam(width: Int, channels: Int, samples: [u8]) -> List<u8> {
  height = samples.size / (width * channels)
  concat(["P7 WIDTH {width} HEIGHT {height} DEPTH {channels} MAXVAL 255 ENDHDR\n", samples])
}

// This has the full header that ink is drawn with.
fn ink_pam(width: Int, samples: [u8]) -> List<u8> {
  size = "WIDTH {width}\nHEIGHT {samples.size / (4 * width)}"
  concat(["P7\n{size}\nDEPTH 4\nMAXVAL 255\nTUPLTYPE RGB_ALPHA\nENDHDR\n", samples])
}

// A picture 2 wide and 5 tall, whose ink is clear, half and solid in turn.
const color_pixels: List<u8> = List.filled_by(30, i => u8(8 * i))

const ink_pixels: List<u8> =
  List.filled_by(40, i => if i % 4 == 3 { alphas[i / 4 % 3] } else { u8(i) })

const alphas: [u8; 3] = [0, 128, 255]
const encode_it = "encode colors ink -o coded -t 0 --strip-rows 2"

fn page_pixels() -> List<u8> {
  List.filled_by(30, i => {
    cover = F64(alphas[i / 3 % 3]) / 255.0
    level = F64(ink_pixels[i / 3 * 4 + i % 3]) * cover + F64(color_pixels[i]) * (1.0 - cover)
    u8(level.round().to_int() else panic("a level is finite"))
  })
}

fn with_layers(scene: fn()) {
  (colors, ink) = (ppm(2, color_pixels), ink_pam(2, ink_pixels))
  scenarios.run(main, autostart: false, files: [("colors", colors[..]), ("ink", ink[..])], scene)
}

fn contents(path: Str) -> List<u8> { read_file_bytes(path) else panic("the file is missing") }

fn refusal(exit_code: Int, message: Str) -> CommandResult {
  CommandResult { exit_code, stderr: "comicfill: {message}\n" }
}

fn printed(picture: [u8]) -> CommandResult {
  CommandResult { stdout: picture.utf8() else panic("a printed picture's levels are ASCII") }
}

test "an episode comes back as its page and its ink" with scenarios {
  with_layers(() => {
    expect run_command(encode_it) == CommandResult {}
    expect run_command("decode coded -o page") == CommandResult {}
    expect contents("page") == ppm(2, page_pixels())
    expect run_command("decode - -o lines --layer ink", input: contents("coded"))
      == CommandResult {}
    expect contents("lines") == contents("ink")

    // The colors alone are good enough to make the same page again.
    expect run_command("decode coded -o flats --layer colors") == CommandResult {}
    expect run_command("encode flats ink -o again -t 0") == CommandResult {}
    expect run_command("decode again -o second") == CommandResult {}
    expect contents("second") == contents("page")
  })
}

// A pixel of a picture with this many channels, from the definition of a PAM.
fn levels_at(samples: [u8], channels: Int, at: Int) -> [u8; 4] {
  match samples[channels * at..][..channels] {
    [gray] => [gray, gray, gray, 255]
    [gray, alpha] => [gray, gray, gray, alpha]
    [red, green, blue] => [red, green, blue, 255]
    [red, green, blue, alpha] => [red, green, blue, alpha]
    else => panic("a picture has 1 to 4 channels")
  }
}

fn laid_over(under: u8, over: u8, alpha: u8) -> u8 {
  level = (F64(over) * F64(alpha) + F64(under) * (255.0 - F64(alpha))) / 255.0
  u8(level.round().to_int() else panic("a level is finite"))
}

// Writes 2 by 5 pixels of noise, and returns their bytes.
fn write_noise(path: Str, channels: Int, edit rng: random.Rng) -> List<u8> {
  samples = List.filled_by(10 * channels, _ => u8(rng.below(256)))
  write_file(path, pam(2, channels, samples))
  samples
}

test "layers come back whatever channels they have" (seed: u64) with scenarios {
  with_layers(() => {
    var rng = random.new(seed), page = List<u8>(), lines = List<u8>()
    (color_channels, ink_channels) = (each(1..5), each(2, 4))
    colors = write_noise("colors", color_channels, edit rng)
    ink = write_noise("ink", ink_channels, edit rng)
    for at in 0..10 {
      (under, over) = (levels_at(colors, color_channels, at), levels_at(ink, ink_channels, at))
      for c in 0..3 {
        page.push(laid_over(laid_over(255, under[c], under[3]), over[c], over[3]))
      }

      lines.extend(over)
    }

    expect run_command(encode_it) == CommandResult {}
    expect run_command("decode coded -o page") == CommandResult {}
    expect contents("page") == ppm(2, page)
    expect run_command("decode coded -o lines --layer ink") == CommandResult {}
    expect contents("lines") == ink_pam(2, lines)
  })
}

test "layers that don't fit together are refused, and nothing is written" with scenarios {
  with_layers(() => {
    colors = contents("colors")
    write_file("small", pgm(1, "x"))
    write_file("short", colors[..colors.size - 1])
    write_file("long", concat([colors, "x"]))
    expect run_command("encode small ink -o out")
      == refusal(1, "ink: the ink is 2x5, but the colors are 1x1")
    expect run_command("encode colors colors -o out")
      == refusal(1, "colors: the ink has no alpha channel, so it would hide every color")
    expect run_command("encode short ink -o out") == refusal(1, "short: the picture is cut short")
    expect run_command("encode long ink -o out")
      == refusal(1, "long: there's more data after the picture's last row")
    expect run_command("encode none ink -o out") == refusal(3, "none: no such file or folder")
    expect run_command("encode - - -o out")
      == refusal(2, "only one layer can come from standard input")
    expect run_command("encode colors ink -o out -t 256").exit_code == 2
    expect run_command("decode ink -o out")
      == refusal(1, "ink: it isn't a file that comicfill wrote")
    expect read_file_bytes("out") is none
  })
}

// Each of its two strips is large enough to be left in the file, in both layers.
const large_colors: List<u8> = ppm(128, List.filled(3 * 128 * 180, u8(200)))
const large_ink: List<u8> = pam(128, 4, List.filled(4 * 128 * 180, u8(0)))
const encode_large = "encode colors ink -o coded --strip-rows 90"

test "a large picture is refused if it's cut short or runs on" with scenarios {
  with_layers(() => {
    write_file("colors", large_colors)
    write_file("ink", large_ink)
    for layer in ["colors", "ink"] {
      whole = contents(layer)
      for missing in [1, 5000, whole.size / 2 + 5000] {
        write_file(layer, whole[..whole.size - missing])
        expect run_command(encode_large) == refusal(1, "{layer}: the picture is cut short")
      }

      write_file(layer, concat([whole, "x"]))
      expect run_command(encode_large)
        == refusal(1, "{layer}: there's more data after the picture's last row")
      write_file(layer, whole)
    }

    expect read_file_bytes("coded") is none
    expect run_command(encode_large) == CommandResult {}
    expect run_command("decode coded -o page") == CommandResult {}
    expect contents("page") == large_colors
  })
}

test "an input is never overwritten" with scenarios {
  with_layers(() => {
    expect run_command(encode_it) == CommandResult {}
    command =
      each("encode colors ink -o ink", "encode colors ink -o ./colors", "decode coded -o coded")
    expect run_command(command) == refusal(2, "--out would overwrite an input")
  })
}

test "a file with any byte changed, missing or added is refused" with scenarios {
  with_layers(() => {
    expect run_command(encode_it) == CommandResult {}
    coded = contents("coded")
    for at in 0..coded.size {
      var changed = copy coded
      changed[at] ^= u8(1) << (at % 8)
      for bytes in [changed[..], coded[..at]] {
        write_file("bad", bytes)
        expect run_command("decode bad -o out").exit_code == 1
        expect run_command("info bad").exit_code == 1
      }
    }

    write_file("bad", concat([coded, "x"]))
    for command in ["decode bad -o out", "info bad"] {
      expect run_command(command) == refusal(1, "bad: there's more data after the last strip")
    }

    expect read_file_bytes("out") is none
  })
}

// Someone who means harm can work out the checksums, and choose the header too.
test "a made-up strip is drawn or refused, in every layer" (coded: strip.Coded, seed: u64)
    with scenarios {
  with_layers(() => {
    var rng = random.new(seed)
    header = container.Header {
      width: 1 + rng.below(200),
      height: 1 + rng.below(20),
      strip_rows: 20,
      tolerance: u8(rng.below(256)),
    }

    write_file("bad", header.bytes() + container.frame(header, 0, coded))
    for command in Layer.all.map(layer => "decode bad -o out --layer {layer.name}") + ["info bad"] {
      run = run_command(command)
      expect run == refusal(1, "bad: strip 0 is damaged") or (run.exit_code, run.stderr) == (0, "")
    }
  })
}

test "a frame's size can't be trusted in a pipe either" with scenarios {
  with_layers(() => {
    expect run_command(encode_it) == CommandResult {}
    var coded = contents("coded")
    coded[container.header_size..][..8].fill(255)
    expect run_command("decode - -o out", input: coded)
      == refusal(1, "standard input: strip 0 is cut short")
  })
}

test "whatever fails, the output is the old file or the new one" with scenarios {
  with_layers(() => {
    expect run_command("encode colors ink -o coded -t 9") == CommandResult {}
    check_all_or_nothing(each(encode_it, "decode coded -o page", "decode coded -o page.png"))
  })
}

test "a reader sees the old episode or the new one while it's being replaced" with scenarios {
  with_layers(() => {
    expect run_command("encode colors ink -o coded -t 9") == CommandResult {}
    check_concurrent(encode_it, "decode coded -o page")
  })
}

fn expect_rows(file: Str, top: Int, rows: Int) {
  expect run_command("decode {file} -o view --from {top} --rows {rows}") == CommandResult {}
  bottom = min(top + rows, 5)
  expect contents("view") == ppm(2, page_pixels()[6 * top..6 * bottom])
}

test "any rows can be drawn by themselves" with scenarios {
  with_layers(() => {
    expect run_command(encode_it) == CommandResult {}
    for top in 0..5 {
      for rows in 1..=6 { expect_rows("coded", top, rows) }
    }

    expect run_command("decode coded -o view --from 5")
      == refusal(2, "--from is past the last row, which is 4")
    expect run_command("decode coded -o view --rows 0").exit_code == 2
  })
}

test "some rows of any layer are those rows of the whole" with scenarios {
  with_layers(() => {
    layer = each(Layer.all)
    draw_it = "decode coded --layer {layer.name}"
    row_size = 2 * layer.layout.channels
    expect run_command(encode_it) == CommandResult {}
    expect run_command("{draw_it} -o all") == CommandResult {}
    all = copy contents("all").last_items(5 * row_size)
    for top in 0..5 {
      for rows in 1..=5 - top {
        expect run_command("{draw_it} -o view --from {top} --rows {rows}") == CommandResult {}
        head = netpbm.head(raster.Header { width: 2, height: rows, layout: layer.layout })
        expect contents("view") == concat([head, all[top * row_size..][..rows * row_size]])
      }
    }
  })
}

test "a strip can be drawn when the one above is damaged, and the one below hasn't arrived"
    with scenarios {
  with_layers(() => {
    expect run_command(encode_it) == CommandResult {}
    var coded = contents("coded")
    coded[container.header_size + container.frame_head_size] ^= 1
    write_file("partial", coded[..coded.size - 1])
    expect_rows("partial", 2, 2)
    expect run_command("decode partial -o view --from 1 --rows 2")
      == refusal(1, "partial: strip 0 is damaged")
    expect run_command("decode partial -o view --from 3 --rows 2")
      == refusal(1, "partial: strip 2 is cut short")
  })
}

// Four bands of 16 rows, with no ink: a flat, a gradient, a glow, and paper with one black dot.
fn banded_level(x: Int, y: Int) -> u8 {
  match y / 16 {
    0 => 10
    1 => u8(60 + 2 * x)
    2 => u8(140 + (9 * ((x - 16) * (x - 16) + (y - 40) * (y - 40))).isqrt())
    else => if (x, y) == (3, 60) { 0 } else { 255 }
  }
}

test "info and the region map show each kind of fill" with scenarios {
  with_layers(() => {
    write_file("colors", pgm(32, List.filled_by(32 * 64, i => banded_level(i % 32, i / 32))))
    write_file("ink", pam(32, 2, List.filled(2 * 32 * 64, u8(0))))
    expect run_command("encode colors ink -o coded") == CommandResult {}
    lines = run_command("info coded").stdout
    expect lines.starts_with("""
      size: 32x64
      tolerance: 2
      strips: 1
      flat fills: 1
      straight gradients: 1
      round glows: 1
      borders: 3
      border steps: 3
      patches: 1
      """)
    sizes = lines.lines()[9..].filter_map(line => (try line.cut_last(' ').1).to_int())
    expect sizes.sum() == contents("coded").size - container.header_size - container.frame_head_size

    expect run_command("decode coded -o map --layer regions") == CommandResult {}
    map = raster.to_rgb(contents("map").last_items(3 * 32 * 64), :rgb)
    expect [0, 16, 32, 48, 60].map(y => map[32 * y + 3])
      == [[182, 182, 182], [85, 124, 182], [165, 135, 59], [255, 255, 255], [220, 30, 90]]
  })
}

// With a row to a strip, this is enough for several jobs, which different threads work on.
const tall_rows = 1100
const tall_colors: List<u8> = List.filled_by(3 * tall_rows, i => u8(i % 251))

fn encode_tall() {
  write_file("colors", ppm(1, tall_colors))
  write_file("ink", pam(1, 2, List.filled(2 * tall_rows, u8(0))))
  expect run_command("encode colors ink -o coded -t 0 --strip-rows 1") == CommandResult {}
}

test "strips that are coded at the same time come out in order" with scenarios {
  with_layers(() => {
    encode_tall()
    expect run_command("decode coded -o page") == CommandResult {}
    expect contents("page") == contents("colors")
    expect run_command("decode - -o piped", input: contents("coded")) == CommandResult {}
    expect contents("piped") == contents("colors")
  })
}

test "of several bad strips, the first is the one that's reported" with scenarios {
  with_layers(() => {
    encode_tall()
    coded = contents("coded")
    header = container.parse_header(coded)
    var at = container.header_size, bad = copy coded[..at]
    for number in 0..tall_rows - 1 {
      frame = coded[at..at + container.frame_size(coded[at..])]
      empty = container.frame(header, u32(number), strip.Coded { colors: [], ink: [] })
      bad.extend(if number is 300 | 900 { empty[..] } else { frame })
      at += frame.size
    }

    write_file("bad", bad)
    expect run_command("decode bad -o out") == refusal(1, "bad: strip 300 is damaged")
    expect read_file_bytes("out") is none
  })
}

// Two layers of 2 by 4 pixels, in slices of several formats and heights, with other files beside.
fn write_mixed_slices() {
  write_file("cut/ep3-9.ppm", ppm(2, "abcdef"))
  write_file("cut/ep3-10.PPM", ppm(2, "ghijklmnopqr"))
  write_file("cut/ep3-011.pgm", pgm(2, "XY"))
  write_file("cut/._ep3-9.ppm", "not a picture\n")
  write_file("cut/notes-12.txt", "not a picture\n")
  write_file("lines/0.pam", pam(2, 4, "ABC\0DEF\0000@GHI\0JKL\0MNO\0"))
  write_file("lines/1.pam", pam(2, 2, "P\00\u{7f}"))
}

test "a folder's slices are stacked, and all else in it is ignored" with scenarios {
  with_layers(() => {
    write_mixed_slices()
    write_file("cut/12.png/13.ppm", ppm(2, "abcdef"))
    expect run_command("encode cut lines/ -t 0 --strip-rows 2 -o cut/a.cmf") == CommandResult {}
    expect run_command("decode cut/a.cmf -o -") == printed(ppm(2, "abcdefYZ[jklmnopqrXXXEEE"))
  })
}

// Cuts 2 by 9 pixels of noise into slices of any kind and height, and returns them as RGBA.
fn write_slices(folder: Str, channel_counts: [Int], edit rng: random.Rng) -> List<u8> {
  var whole = List<u8>(), number = rng.below(12)
  while whole.size < 8 * 9 {
    rows = 1 + rng.below(9 - whole.size / 8)
    channels = channel_counts[rng.below(channel_counts.size)]
    samples = List.filled_by(2 * rows * channels, _ => u8(rng.below(256)))
    as_png = png.any_png(2, channels, samples, edit rng)
    name = "{folder}/{number}.{["pam", "png"][rng.below(2)]}"
    write_file(name, if rng.below(2) == 0 { pam(2, channels, samples) } else { as_png })
    for at in 0..2 * rows { whole.extend(levels_at(samples, channels, at)) }
    number += 1
  }

  whole
}

test "the same pixels give the same file, whatever their format or slicing" (seed: u64)
    with scenarios {
  with_layers(() => {
    var rng = random.new(seed)
    colors = write_slices("cut", [1, 2, 3, 4], edit rng)
    ink = write_slices("lines", [2, 4], edit rng)
    write_file("colors", pam(2, 4, colors))
    write_file("ink", pam(2, 4, ink))
    write_file("ink.png", png.any_png(2, 4, ink, edit rng))
    input = png.any_png(2, 4, colors, edit rng)
    options = "--strip-rows {1 + rng.below(10)}"
    expect run_command("encode colors ink {options} -o whole") == CommandResult {}
    for layers in ["cut lines", "cut ink", "colors ink.png", "- lines"] {
      expect run_command("encode {layers} {options} -o coded", input) == CommandResult {}
      expect contents("coded") == contents("whole")
    }
  })
}

test "slices that don't make a layer are refused, and the output is left alone" with scenarios {
  with_layers(() => {
    (name, slice, message) = each(
      ("cut/ep3-13.ppm", "P5 2 1 255 xy", "cut: slice number 12 is missing"),
      ("cut/cover.ppm", "P5 2 1 255 xy", "cut: the slice cover.ppm has no number in its name"),
      ("cut/09.ppm", "P5 2 1 255 xy", "cut: the slices 09.ppm and ep3-9.ppm have the same number"),
      ("cut/12.ppm", "P5 1 1 255 x", "cut/12.ppm: its width is 1, but that of ep3-9.ppm is 2"),
      ("cut/12.ppm", "P5 2 1 255 xy", "lines: the ink is 2x4, but the colors are 2x5"),
      ("cut/12.ppm", "P5 2 4294967292 255 ", "cut: {netpbm.Problem.bad_size.message}"),
      ("cut/12.ppm", "", "cut/12.ppm: {netpbm.Problem.not_netpbm.message}"),
      ("cut/ep3-10.PPM", "P5 2 2 255 xyz", "cut/ep3-10.PPM: the picture is cut short"),
      (
        "cut/ep3-9.ppm",
        "P5 2 1 255 xyz",
        "cut/ep3-9.ppm: there's more data after the picture's last row",
      ),
      (
        "cut/ep3-011.pgm",
        "P5 2 1 255 xyz",
        "cut/ep3-011.pgm: there's more data after the picture's last row",
      ),
      (
        "lines/1.pam",
        "P5 2 1 255 xy",
        "lines/1.pam: the ink has no alpha channel, so it would hide every color",
      ),
    )

    write_mixed_slices()
    write_file(name, slice)
    write_file("out", "old")
    expect run_command("encode cut lines -o out") == refusal(1, message)
    expect contents("out") == "old".bytes
  })
}

test "a folder with no slices is refused" with scenarios {
  with_layers(() => {
    write_file("cut/1.jpg", "")
    expect run_command("encode cut ink -o out")
      == refusal(1, "cut: the folder has no slices, whose names end in .png, .ppm, .pgm or .pam")
  })
}

test "a slice is never overwritten" with scenarios {
  with_layers(() => {
    write_mixed_slices()
    out = each("cut/ep3-9.ppm", "./cut/ep3-011.pgm", "lines/1.pam", "cut")
    expect run_command("encode cut lines -o {out}") == refusal(2, "--out would overwrite an input")
  })
}

test "a PNG that's damaged is refused by name, and the output is left alone" with scenarios {
  with_layers(() => {
    var rng = random.new(1)
    whole = png.any_png(2, 3, color_pixels, edit rng)
    (file, reason) = each(
      (whole[..20] + [], "the picture is cut short"),
      (whole[..whole.size - 1] + [], "the picture is cut short"),
      (whole[..whole.size - 1] + [0], "the PNG is damaged: one of its checksums is wrong"),
      (whole + [0], "there's more data after the PNG's end"),
    )

    write_file("cut/1.png", file)
    write_file("out", "old")
    expect run_command("encode cut ink -o out") == refusal(1, "cut/1.png: {reason}")
    expect run_command("encode - ink -o out", input: file) == refusal(1, "standard input: {reason}")
    expect contents("out") == "old".bytes
  })
}

test "ink with no transparency is refused as a PNG too" with scenarios {
  with_layers(() => {
    var rng = random.new(1)
    write_file("ink", png.any_png(2, 3, color_pixels, edit rng))
    expect run_command("encode colors ink -o out")
      == refusal(1, "ink: the ink has no alpha channel, so it would hide every color")
  })
}

test "a page and its ink that are drawn as PNG can be coded again" with scenarios {
  with_layers(() => {
    write_mixed_slices()
    for command in [
      "encode cut lines -t 0 --strip-rows 2 -o a.cmf",
      "decode a.cmf -o page.PNG",
      "decode a.cmf --layer ink --format png -o ink.out",
      "encode page.PNG ink.out -t 0 -o b.cmf",
    ] {
      expect run_command(command) == CommandResult {}
    }

    expect run_command("decode b.cmf --format netpbm -o -")
      == printed(ppm(2, "abcdefOOPjklmnopqrXXX;;;"))
    expect run_command("decode b.cmf --layer ink --from 1 -o -")
      == printed(ink_pam(2, "000@GHI\0JKL\0MNO\0PPP\0000\u{7f}"))
  })
}

test "the format is the one that's asked for, or else the one in the name" with scenarios {
  with_layers(() => {
    (name, option, is_png) = each(
      ("a.png", "", true),
      ("a.PnG", "", true),
      ("a.ppm", "--format png", true),
      ("a.png", "--format netpbm", false),
      ("a.png.ppm", "", false),
      ("png", "", false),
    )

    expect run_command(encode_it) == CommandResult {}
    expect run_command("decode coded -o {name} {option}") == CommandResult {}
    expect png.is_png(contents(name)) == is_png
    expect run_command("decode coded -o {name} --format gif").exit_code == 2
  })
}

fn expect_png_like_netpbm(options: Str) {
  expect run_command("decode coded {options} -o view.png") == CommandResult {}
  expect run_command("decode coded {options} -o view.pam") == CommandResult {}
  (header, pixels) = png.pixels_in(contents("view.png"))
  expect concat([netpbm.head(header), pixels]) == contents("view.pam")
}

test "a PNG of any rows of any layer has the pixels that Netpbm does" with scenarios {
  with_layers(() => {
    layer = each(Layer.all)
    expect run_command(encode_it) == CommandResult {}
    for top in 0..5 {
      for rows in 1..=5 - top {
        expect_png_like_netpbm("--layer {layer.name} --from {top} --rows {rows}")
      }
    }
  })
}

test "bands of a PNG that are compressed at the same time come out in order" with scenarios {
  with_layers(() => {
    encode_tall()
    expect_png_like_netpbm(each("", "--from 76", "--from 300 --rows 513"))
  })
}

test "more rows than a PNG can have are refused" with scenarios {
  with_layers(() => {
    header = container.Header { width: 1, height: 1 << 31, strip_rows: 1, tolerance: 0 }
    write_file("coded", header.bytes())
    expect run_command("decode coded -o page.png")
      == refusal(2, "a PNG can't have more than 2,147,483,647 rows, so use --rows")
    expect run_command("decode coded --rows {chunks.max_number} -o page.png")
      == refusal(1, "coded: strip 0 is cut short")
  })
}

// The files in a folder and below it, with what's in each.
fn files_in(folder: Str) -> Map<Text, List<u8>> {
  var found = Map<Text, List<u8>>()
  scenarios.main_host().edit_disk(disk => {
    for path, bytes in disk.files {
      if path.strip_prefix("{folder}/") is some(name) { found[name] = copy bytes }
    }
  })

  found
}

test "an episode's slices replace the old ones, and can be coded again" with scenarios {
  with_layers(() => {
    write_file("c.ppm", ppm(2, "abcdefghijklmnopqrstuvwxyz0123"))
    write_file("i.pam", ink_pam(2, "ABC\0DEF\0000@GHI\0JKL\0MNO\0PQR\0STU\0VWX\0000\u{7f}"))
    write_file("row.ppm", ppm(2, "abcdef"))
    for name in ["001.png", "003.png", "0002.ppm"] { write_file("up/{name}", "an old slice\n") }
    write_file("up/5.clear", ink_pam(2, "\0".repeat(40)))
    for command in [
      "encode c.ppm i.pam -t 0 --strip-rows 2 -o a.cmf",
      "decode a.cmf --slice-rows 3 -o up",
      "encode up up/5.clear -t 0 -o b.cmf",
      "decode a.cmf --layer ink --from 1 --slice-rows 3 --format netpbm -o new",
      "encode row.ppm new/002.pam -t 0 -o c.cmf",
    ] {
      expect run_command(command) == CommandResult {}
    }

    expect files_in("up").keys().sorted().join(" ") == "001.png 002.png 5.clear"
    expect run_command("decode b.cmf -o -") == printed(ppm(2, "abcdefYZ[jklmnopqrstuvwxyz0112"))
    expect run_command("decode c.cmf --layer ink -o -") == printed(ink_pam(2, "VWX\0000\u{7f}"))
  })
}

// Draws one picture, cuts it up by hand, and compares that with the slices in both formats.
fn expect_slices(options: Str, slice_rows: Int) {
  expect run_command("decode coded {options} -o view") == CommandResult {}
  (whole, header_size) = netpbm.parse_header(contents("view"))
  row_size = whole.width * whole.layout.channels
  var as_netpbm = Map<Text, List<u8>>(), as_png = Map<Text, List<u8>>()
  for rows in contents("view")[header_size..].chunks(slice_rows * row_size) {
    number = (as_png.size + 1).zero_pad(3)
    slice = concat([netpbm.head(raster.Header { ..whole, height: rows.size / row_size }), rows])
    as_netpbm["{number}.{if options.contains("ink") { "pam" } else { "ppm" }}"] = slice
    as_png["{number}.png"] = slice
  }

  cut = "{options} --slice-rows {slice_rows} -o up.ppm"
  expect run_command("decode - {cut} --format netpbm", input: contents("coded")) == CommandResult {}
  expect files_in("up.ppm") == as_netpbm
  expect run_command("decode coded {cut}") == CommandResult {}
  expect as_png == Map.of(files_in("up.ppm").entry_list(), file => {
    (header, pixels) = png.pixels_in(file.value)
    (file.key, concat([netpbm.head(header), pixels]))
  })
}

test "slices of any rows of any layer hold what one picture would" with scenarios {
  with_layers(() => {
    (layer, slice_rows) = (each(Layer.all), each(1..=6))
    expect run_command(encode_it) == CommandResult {}
    for top in 0..5 {
      for rows in 1..=6 - top {
        expect_slices("--layer {layer.name} --from {top} --rows {rows}", slice_rows)
      }
    }
  })
}

test "slices that are drawn at the same time come out in order" with scenarios {
  with_layers(() => {
    encode_tall()
    expect_slices(each("", "--from 76", "--from 300 --rows 513"), each(100, 256, 700))
  })
}

test "slices that can't be drawn are refused, and the folder is left alone" with scenarios {
  with_layers(() => {
    (options, exit_code, message) = each(
      ("coded -o -", 2, "--slice-rows needs a folder for --out, not -"),
      ("missing -o -", 2, "--slice-rows needs a folder for --out, not -"),
      ("coded -o up --from 5", 2, "--from is past the last row, which is 4"),
      ("up/7.pam -o up", 2, "the slices in --out would overwrite an input"),
      ("coded -o coded", 2, "--out would overwrite an input"),
      ("short -o up", 1, "short: strip 2 is cut short"),
      ("long -o up", 1, "long: there's more data after the last strip"),
      ("coded -o ink", 3, "ink: it isn't a folder"),
      ("coded -o up/no/parent", 3, "up/no/parent: no such file or folder"),
    )

    expect run_command(encode_it) == CommandResult {}
    coded = contents("coded")
    write_file("up/001.png", "old")
    write_file("up/7.pam", coded)
    write_file("short", coded[..coded.size - 1])
    write_file("long", concat([coded, "x"]))
    before = files_in("up")
    expect run_command("decode {options} --slice-rows 2") == refusal(exit_code, message)
    expect files_in("up") == before
  })
}

test "a slice may have as many rows as --rows may, if its format can hold them" with scenarios {
  with_layers(() => {
    expect run_command(encode_it) == CommandResult {}
    expect_slices("", 0xffff_ffff)
    for rows in [0, 1 << 32] {
      expect run_command("decode coded --slice-rows {rows} -o up").exit_code == 2
    }

    header = container.Header { width: 1, height: 0xffff_ffff, strip_rows: 1, tolerance: 0 }
    write_file("coded", header.bytes())
    expect run_command("decode coded --slice-rows {1 << 31} -o up")
      == refusal(2, "a PNG can't have more than 2,147,483,647 rows, so use fewer --slice-rows")
    for options in ["1", "{chunks.max_number}", "{1 << 31} --format netpbm"] {
      expect run_command("decode coded -o up --slice-rows {options}")
        == refusal(1, "coded: strip 0 is cut short")
    }
  })
}

// A revision that's shorter and has another layer, so no slice of it is like one of the old.
const draw_old = "decode coded --slice-rows 2 --layer ink -o up"
const draw_new = "decode coded --slice-rows 3 -o up"

fn slices_in(folder: Str) -> Map<Text, List<u8>> {
  var slices = files_in(folder)
  slices.retain((name, _) => not name.starts_with(".comicfill-"))
  slices
}

fn is_part_of(part: Map<Text, List<u8>>, whole: Map<Text, List<u8>>) -> Bool {
  part.all((name, bytes) => whole.get(name) is some(same) and same == bytes)
}

test "whatever fails, two revisions' slices aren't mixed, and the next run finishes the job"
    with scenarios {
  with_layers(() => {
    expect run_command(encode_it) == CommandResult {}
    write_file("up/notes.txt", "mine")
    expect run_command(draw_new) == CommandResult {}
    new = files_in("up")
    expect run_command(draw_old) == CommandResult {}
    before = files_in("up")

    var run = CommandResult {}
    simulate(() => { run = run_command(draw_new) })
    left = slices_in("up")
    expect left.has("notes.txt") and (is_part_of(left, before) or is_part_of(left, new))
    if run.exit_code == 0 { expect left == new }
    if scenarios.current_failure() is some(:kill) and left.has("001.png") {
      expect left == before or left == new
    }

    // If the disk won't let them be put back, the old slices are still kept.
    if run.exit_code == 3 {
      all = files_in("up").values()
      expect before.all((_, bytes) => all.has(bytes))
    }

    expect run_command(draw_new) == CommandResult {}
    scenarios.power_loss()
    expect files_in("up") == new
  })
}

test "slices in a new folder survive a power cut once a run has succeeded" with scenarios {
  with_layers(() => {
    expect run_command(encode_it) == CommandResult {}
    expect run_command("decode coded --slice-rows 3 -o whole") == CommandResult {}
    simulate(() => { _ = run_command(draw_new) })
    expect run_command(draw_new) == CommandResult {}
    scenarios.power_loss()
    expect files_in("up") == files_in("whole")
  })
}

test "two runs that draw into one folder take turns" with scenarios {
  with_layers(() => {
    expect run_command(encode_it) == CommandResult {}
    if each(true, false) { write_file("up/004.png", "old") }
    check_concurrent(draw_old, draw_new)
  })
}

test "a folder that can't be written is left as it was" with scenarios {
  with_layers(() => {
    expect run_command(encode_it) == CommandResult {}
    expect run_command(draw_old) == CommandResult {}
    before = files_in("up")
    scenarios.main_host().edit_disk(disk => {
      if each(true, false) { disk.denied = ["up"] } else { disk.free_bytes = 100 }
    })

    expect run_command(draw_new).exit_code == 3
    expect files_in("up") == before
  })
}

fn rename(from: Path, to: Path) {
  scenarios.main_host().edit_disk(disk => {
    with Fs = edit disk { expect Fs.rename(:path(from), :path(to)) is :done }
  })
}

fn make_link(target: Path, at: Path) {
  scenarios.main_host().edit_disk(disk => {
    with Fs, Disk, FileInfo, FileControl = edit disk {
      file_details.make_symlink(target, at) catch e { panic("{e}") }
    }
  })
}

type Move = link_moved | renamed | renamed_and_remade | swapped

// Returns where ep1 and ep2 are afterwards.
fn Move.make(self) -> (Text, Text) {
  if self is :link_moved {
    rename("next", "latest")
    return ("ep1", "ep2")
  }

  rename("ep1", "sent")
  if self is :renamed_and_remade { rename("blank", "ep1") }
  if self is :swapped { rename("ep2", "ep1") }
  ("sent", if self is :swapped { "ep1" } else { "ep2" })
}

// No run that draws these few slices takes more.
const max_operations = 130

test "whenever the folder moves, one folder gets just the new slices, or nothing changes"
    with scenarios {
  set_time_limit(120s)
  with_layers(() => {
    (move, out, input) = each(
      (Move.link_moved, "latest", "coded"),
      (Move.link_moved, "latest", "ep2/7.png"),
      (Move.renamed, "ep1", "coded"),
      (Move.renamed_and_remade, "ep1", "coded"),
      (Move.swapped, "ep1", "coded"),
    )

    expect run_command(encode_it) == CommandResult {}
    expect run_command(draw_new) == CommandResult {}

    // Each episode has a folder where the other has a slice.
    for name in ["001.png", "003.png/mine", "004.png", "005.png"] { write_file("ep1/{name}", "a") }
    for name in ["001.png", "003.png", "004.png/mine"] { write_file("ep2/{name}", "b") }
    write_file("ep2/7.png", contents("coded"))
    make_link("ep1", "latest")
    make_link("ep2", "next")
    scenarios.main_host().edit_disk(disk => { disk.folders["blank"] = true })
    before = [files_in("ep1"), files_in("ep2"), Map()]

    operation = each(1..=max_operations)
    (run, places) = sim.pause_at_file_operation(
      operation,
      1m,
      () => run_command("decode {input} --slice-rows 3 -o {out}"),
      _ => move.make(),
    )

    if operation == max_operations { expect places is none }
    (first, second) = places else ("ep1", "ep2")
    third = if first == "ep1" or second == "ep1" { "blank" } else { "ep1" }
    after = [files_in(first), files_in(second), files_in(third)]
    changed = [0, 1, 2].filter(at => after[at] != before[at])
    if run.exit_code != 0 {
      expect changed.is_empty()
      expect run.exit_code == 3 or (run.exit_code, input) == (2, "ep2/7.png")
      expect places is not none
      return
    }

    expect changed.size == 1
    var expected = files_in("up")
    for name, bytes in before[changed[0]] {
      if name.ends_with("/mine") { expected[name] = bytes }
    }

    expect after[changed[0]] == expected
    expect read_file_bytes(input) is not none
  })
}

test "whenever a run is asked to stop, it stops with the old slices or succeeds with the new"
    with scenarios {
  set_time_limit(120s)
  with_layers(() => {
    stop = each(SignalKind.int, :term, :hup, :quit)
    expect run_command(encode_it) == CommandResult {}
    expect run_command(draw_new) == CommandResult {}
    new = files_in("up")
    expect run_command(draw_old) == CommandResult {}
    before = files_in("up")

    (operation, process) = (each(1..=max_operations), start_command(draw_new))
    (exit_code, was_drawing) = sim.pause_at_file_operation(
      operation,
      1m,
      () => process.wait_for_exit(2m),
      _ => {
        is_drawing = slices_in("up") == before and files_in("up/.comicfill-new") != new

        // Someone who sees no answer asks again.
        process.signal(stop)
        scenarios.wait(1s)
        process.signal(stop)
        is_drawing
      },
    )

    if operation == max_operations { expect was_drawing is none }
    if was_drawing == true or exit_code != 0 {
      expect exit_code == Int(stop.exit_code())
      expect slices_in("up") == before
    } else {
      expect files_in("up") == new
    }
  })
}

const hides_all = "the ink is solid everywhere, so it would hide every color"

test "ink that's solid everywhere is refused, though it has an alpha channel" with scenarios {
  with_layers(() => {
    expect run_command(encode_it) == CommandResult {}
    good = contents("coded")
    write_file("ink", ink_pam(2, List.filled(40, u8(255))))
    expect run_command(encode_it) == refusal(1, "ink: {hides_all}")
    expect contents("coded") == good
  })
}

// A PAM or a PNG, in gray or in color, whose pixels have these alphas.
fn any_ink(width: Int, cover: [u8], is_png: Bool, edit rng: random.Rng) -> List<u8> {
  channels = [2, 4][rng.below(2)]
  samples = List.filled_by(channels * cover.size, at => {
    if at % channels == channels - 1 { cover[at / channels] } else { u8(at / 999 % 6 * 51) }
  })

  if is_png {
    png.any_png(width, channels, samples, edit rng)
  } else {
    pam(width, channels, samples)
  }
}

// The wider pictures have strips that are large enough to be left in the file.
test "ink is refused just if no pixel shows a color, whatever its format or slicing" (seed: u64)
    with scenarios {
  with_layers(() => {
    var rng = random.new(seed)
    (width, height) = ([1, 2, 3, 3000][rng.below(4)], 1 + rng.below(12))
    var cover = List.filled(width * height, u8(255))
    shows_color = each(true, false)
    if shows_color {
      at = [0, width * height - 1, rng.below(width * height)][rng.below(3)]
      cover[at] = [u8(0), 254][rng.below(2)]
    }

    write_file("colors", pam(width, 1, List.filled(width * height, u8(9))))
    write_file("ink", any_ink(width, cover, is_png: false, edit rng))
    write_file("ink.png", any_ink(width, cover, is_png: true, edit rng))
    var number = 0
    for rows in cover.chunks(width * (1 + rng.below(height))) {
      number += 1
      write_file("lines/{number}.png", any_ink(width, rows, rng.below(2) == 0, edit rng))
    }

    for layer in ["ink", "ink.png", "lines", "-"] {
      name = if layer == "-" { "standard input" } else { layer }
      command = "encode colors {layer} --strip-rows {1 + rng.below(height)} -o -"
      process = start_command(command, piped_input: contents("ink"))
      process.close_input()
      expect (process.wait_for_exit(1m) else -1, process.stderr())
        == if shows_color { (0, "") } else { (1, "comicfill: {name}: {hides_all}\n") }
      expect (run_command("info -", input: process.stdout_bytes()).exit_code == 0) == shows_color
    }
  })
}

// What `info` says of an 800x256 page in two grays, with clear ink.
fn info_on_pattern(is_checked: Bool, other_gray: u8) -> Text {
  write_file("colors", pam(800, 1, List.filled_by(800 * 256, at => {
    band = at % 800 / 8 + if is_checked { at / 800 / 8 } else { 0 }
    if band % 2 == 0 { 200 } else { other_gray }
  })))

  write_file("ink", pam(800, 2, List.filled(2 * 800 * 256, u8(0))))
  expect run_command("encode colors ink -o coded") == CommandResult {}
  run_command("info coded").stdout
}

test "stripes and checks of close colors are flat fills" with scenarios {
  with_layers(() => {
    is_checked = each(false, true)
    summary = info_on_pattern(is_checked, 216)
    expect summary == info_on_pattern(is_checked, 217)
    expect summary.contains("patches: 0\ncolor bytes: {if is_checked { 924 } else { 49 }}\n")
  })
}

// A page of 32 by 16 pixels, with upright stripes in two close grays.
fn write_stripes() {
  write_file("stripes.pgm", pgm(32, "AAAAAAAAQQQQQQQQ".repeat(32)))
  write_file("clear.pam", pam(32, 2, "\0\0".repeat(512)))
}

test "a small page of stripes has no patches" with scenarios {
  with_layers(() => {
    write_stripes()
    expect run_command("encode stripes.pgm clear.pam -o a.cmf") == CommandResult {}
    expect run_command("info a.cmf").stdout
      == "size: 32x16\ntolerance: 2\nstrips: 1\nflat fills: 2\nstraight gradients: 0\n"
        + "round glows: 0\nborders: 4\nborder steps: 4\npatches: 0\ncolor bytes: 18\nink bytes: 4\n"
  })
}

test "stripes come back under a veil of ink" with scenarios {
  with_layers(() => {
    write_stripes()
    write_file("veil.pam", pam(32, 2, "0\u{7f}".repeat(512)))
    expect run_command("encode stripes.pgm veil.pam -t 0 -o b.cmf") == CommandResult {}
    expect run_command("decode b.cmf --from 15 -o -")
      == printed(ppm(32, ("9".repeat(24) + "A".repeat(24)).repeat(2)))
  })
}

test "gray ink with no transparency is refused, and the coded file is left alone" with scenarios {
  with_layers(() => {
    expect run_command(encode_it) == CommandResult {}
    good = contents("coded")
    write_file("gray.pgm", pgm(2, "abcdefghij"))
    expect run_command("encode gray.pgm gray.pgm -o coded")
      == refusal(1, "gray.pgm: the ink has no alpha channel, so it would hide every color")
    expect contents("coded") == good
  })
}

test "in the working folder too, an old slice is removed and a folder with such a name is kept"
    with scenarios {
  with_layers(() => {
    write_file("004.ppm", ppm(1, "old"))
    write_file("003.ppm/keep.pgm", pgm(1, "k"))
    write_file("dot.pam", pam(1, 2, "\0\0"))
    expect run_command(encode_it) == CommandResult {}
    expect run_command("decode coded --slice-rows 3 --format netpbm -o .") == CommandResult {}
    expect run_command("encode 003.ppm/keep.pgm dot.pam -o c.cmf") == CommandResult {}
    expect run_command("encode 004.ppm dot.pam -o c.cmf")
      == refusal(3, "004.ppm: no such file or folder")
  })
}
