// The tests in end_to_end/ run the real main on a simulated machine. This is what they share.
import server/scenarios { CommandResult, read_file_bytes, run_command, write_file }

// These four make a Netpbm file without the program's help. It's as tall as its samples make it.
pub fn pgm(width: Int, samples: [u8]) -> List<u8> {
  concat(["P5\n{width} {samples.size / width}\n255\n", samples])
}

pub fn ppm(width: Int, samples: [u8]) -> List<u8> {
  concat(["P6\n{width} {samples.size / (3 * width)}\n255\n", samples])
}

pub fn pam(width: Int, channels: Int, samples: [u8]) -> List<u8> {
  height = samples.size / (width * channels)
  concat(["P7 WIDTH {width} HEIGHT {height} DEPTH {channels} MAXVAL 255 ENDHDR\n", samples])
}

// This has the full header that ink is drawn with.
pub fn ink_pam(width: Int, samples: [u8]) -> List<u8> {
  size = "WIDTH {width}\nHEIGHT {samples.size / (4 * width)}"
  concat(["P7\n{size}\nDEPTH 4\nMAXVAL 255\nTUPLTYPE RGB_ALPHA\nENDHDR\n", samples])
}

// A picture 2 wide and 5 tall, whose ink is clear, half and solid in turn.
pub const color_pixels: List<u8> = List.filled_by(30, i => u8(8 * i))

const ink_pixels: List<u8> =
  List.filled_by(40, i => if i % 4 == 3 { alphas[i / 4 % 3] } else { u8(i) })

const alphas: [u8; 3] = [0, 128, 255]
pub const encode_it = "encode colors ink -o coded -t 0 --strip-rows 2"

pub fn page_pixels() -> List<u8> {
  List.filled_by(30, i => {
    cover = F64(alphas[i / 3 % 3]) / 255.0
    level = F64(ink_pixels[i / 3 * 4 + i % 3]) * cover + F64(color_pixels[i]) * (1.0 - cover)
    u8(level.round().to_int() else panic("a level is finite"))
  })
}

pub fn with_layers(scene: fn()) {
  (colors, ink) = (ppm(2, color_pixels), ink_pam(2, ink_pixels))
  scenarios.run(main, autostart: false, files: [("colors", colors[..]), ("ink", ink[..])], scene)
}

pub fn contents(path: Str) -> List<u8> { read_file_bytes(path) else panic("the file is missing") }

pub fn refusal(exit_code: Int, message: Str) -> CommandResult {
  CommandResult { exit_code, stderr: "comicfill: {message}\n" }
}

pub fn printed(picture: [u8]) -> CommandResult {
  CommandResult { stdout: picture.utf8() else panic("a printed picture's levels are ASCII") }
}

// A pixel of a picture with this many channels, from the definition of a PAM.
pub fn levels_at(samples: [u8], channels: Int, at: Int) -> [u8; 4] {
  match samples[channels * at..][..channels] {
    [gray] => [gray, gray, gray, 255]
    [gray, alpha] => [gray, gray, gray, alpha]
    [red, green, blue] => [red, green, blue, 255]
    [red, green, blue, alpha] => [red, green, blue, alpha]
    else => panic("a picture has 1 to 4 channels")
  }
}

// With a row to a strip, this is enough for several jobs, which different threads work on.
pub const tall_rows = 1100
const tall_colors: List<u8> = List.filled_by(3 * tall_rows, i => u8(i % 251))

pub fn encode_tall() {
  write_file("colors", ppm(1, tall_colors))
  write_file("ink", pam(1, 2, List.filled(2 * tall_rows, u8(0))))
  expect run_command("encode colors ink -o coded -t 0 --strip-rows 1") == CommandResult {}
}

// Two layers of 2 by 4 pixels, in slices of several formats and heights, with other files beside.
pub fn write_mixed_slices() {
  write_file("cut/ep3-9.ppm", ppm(2, "abcdef"))
  write_file("cut/ep3-10.PPM", ppm(2, "ghijklmnopqr"))
  write_file("cut/ep3-011.pgm", pgm(2, "XY"))
  write_file("cut/._ep3-9.ppm", "not a picture\n")
  write_file("cut/notes-12.txt", "not a picture\n")
  write_file("lines/0.pam", pam(2, 4, "ABC\0DEF\0000@GHI\0JKL\0MNO\0"))
  write_file("lines/1.pam", pam(2, 2, "P\00\u{7f}"))
}

// Its header has a comment, has its fields in another order, and doesn't name its tuple type.
pub const see_through_colors =
  "P7\n# a color layer with transparency\nHEIGHT 3\nWIDTH 2\nDEPTH 2\nMAXVAL 255\nENDHDR\n"
    + "0\u{7f}z@A@~\u{7f}\0\u{7f}a "

// Codes those 2 by 3 pixels from standard input, under gray ink. The file has a slice's name.
pub fn encode_see_through() {
  header = "P7\nWIDTH 2\nHEIGHT 3\nDEPTH 2\nMAXVAL 255\nTUPLTYPE GRAYSCALE_ALPHA\nENDHDR\n"
  write_file("ink.pam", concat([header, [0, 127, 1, 127, 2, 127, 16, 127, 32, 96, 0, 127]]))
  expect run_command("encode - ink.pam -t 0 --strip-rows 2 -o 7.pam", input: see_through_colors)
    == CommandResult {}
}

// The files in a folder and below it, with what's in each.
pub fn files_in(folder: Str) -> Map<Text, List<u8>> {
  var found = Map<Text, List<u8>>()
  scenarios.main_host().edit_disk(disk => {
    for path, bytes in disk.files {
      if path.strip_prefix("{folder}/") is some(name) { found[name] = copy bytes }
    }
  })

  found
}
