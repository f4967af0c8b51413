// The tests in end_to_end/ run the real main on a simulated machine. This is what they share.
import file_details
import sim
import unix { SignalKind }
import server/scenarios {
  CommandResult, check_all_or_nothing, check_concurrent, read_file_bytes, run_command,
  start_command, write_file,
}
import ./container
import ./netpbm
import ./png/reading as png

// These four make a Netpbm file without the program's help. It's as tall as its samples make it.
pub fn pgm(width: Int, samples: [u8]) -> List<u8> {
  concat(["P5\n{width} {samples.size / width}\n255\n", samples])
}

pub fn ppm(width: Int, samples: [u8]) -> List<u8> {
  concat(["P6\n{width} {samples.size / (3 * width)}\n255\n", samples])
}

pub fn pam(width: Int, channels: Int, samples: [u8]) -> List<u8> {
  height = samples.size / (width * channels)
  concat(["P7 WIDTH {width} HEIGHT {height} DEPTH {channels} MAXVAL 255 ENDHDR\n", samples])
}

// This has the full header that ink is drawn with.
pub fn ink_pam(width: Int, samples: [u8]) -> List<u8> {
  size = "WIDTH {width}\nHEIGHT {samples.size / (4 * width)}"
  concat(["P7\n{size}\nDEPTH 4\nMAXVAL 255\nTUPLTYPE RGB_ALPHA\nENDHDR\n", samples])
}

// A picture 2 wide and 5 tall, whose ink is clear, half and solid in turn.
pub const color_pixels: List<u8> = List.filled_by(30, i => u8(8 * i))

const ink_pixels: List<u8> =
  List.filled_by(40, i => if i % 4 == 3 { alphas[i / 4 % 3] } else { u8(i) })

const alphas: [u8; 3] = [0, 128, 255]
pub const encode_it = "encode colors ink -o coded -t 0 --strip-rows 2"

pub fn page_pixels() -> List<u8> {
  List.filled_by(30, i => {
    cover = F64(alphas[i / 3 % 3]) / 255.0
    level = F64(ink_pixels[i / 3 * 4 + i % 3]) * cover + F64(color_pixels[i]) * (1.0 - cover)
    u8(level.round().to_int() else panic("a level is finite"))
  })
}

pub fn with_layers(scene: fn()) {
  (colors, ink) = (ppm(2, color_pixels), ink_pam(2, ink_pixels))
  scenarios.run(main, autostart: false, files: [("colors", colors[..]), ("ink", ink[..])], scene)
}

pub fn contents(path: Str) -> List<u8> { read_file_bytes(path) else panic("the file is missing") }

pub fn refusal(exit_code: Int, message: Str) -> CommandResult {
  CommandResult { exit_code, stderr: "comicfill: {message}\n" }
}

pub fn printed(picture: [u8]) -> CommandResult {
  CommandResult { stdout: picture.utf8() else panic("a printed picture's levels are ASCII") }
}

// A pixel of a picture with this many channels, from the definition of a PAM.
pub fn levels_at(samples: [u8], channels: Int, at: Int) -> [u8; 4] {
  match samples[channels * at..][..channels] {
    [gray] => [gray, gray, gray, 255]
    [gray, alpha] => [gray, gray, gray, alpha]
    [red, green, blue] => [red, green, blue, 255]
    [red, green, blue, alpha] => [red, green, blue, alpha]
    else => panic("a picture has 1 to 4 channels")
  }
}

test "an input is never overwritten" with scenarios {
  with_layers(() => {
    expect run_command(encode_it) == CommandResult {}
    command =
      each("encode colors ink -o ink", "encode colors ink -o ./colors", "decode coded -o coded")
    expect run_command(command) == refusal(2, "--out would overwrite an input")
  })
}

test "whatever fails, the output is the old file or the new one" with scenarios {
  with_layers(() => {
    expect run_command("encode colors ink -o coded -t 9") == CommandResult {}
    check_all_or_nothing(each(encode_it, "decode coded -o page", "decode coded -o page.png"))
  })
}

test "a reader sees the old episode or the new one while it's being replaced" with scenarios {
  with_layers(() => {
    expect run_command("encode colors ink -o coded -t 9") == CommandResult {}
    check_concurrent(encode_it, "decode coded -o page")
  })
}

// With a row to a strip, this is enough for several jobs, which different threads work on.
pub const tall_rows = 1100
const tall_colors: List<u8> = List.filled_by(3 * tall_rows, i => u8(i % 251))

pub fn encode_tall() {
  write_file("colors", ppm(1, tall_colors))
  write_file("ink", pam(1, 2, List.filled(2 * tall_rows, u8(0))))
  expect run_command("encode colors ink -o coded -t 0 --strip-rows 1") == CommandResult {}
}

// Two layers of 2 by 4 pixels, in slices of several formats and heights, with other files beside.
pub fn write_mixed_slices() {
  write_file("cut/ep3-9.ppm", ppm(2, "abcdef"))
  write_file("cut/ep3-10.PPM", ppm(2, "ghijklmnopqr"))
  write_file("cut/ep3-011.pgm", pgm(2, "XY"))
  write_file("cut/._ep3-9.ppm", "not a picture\n")
  write_file("cut/notes-12.txt", "not a picture\n")
  write_file("lines/0.pam", pam(2, 4, "ABC\0DEF\0000@GHI\0JKL\0MNO\0"))
  write_file("lines/1.pam", pam(2, 2, "P\00\u{7f}"))
}

test "a slice is never overwritten" with scenarios {
  with_layers(() => {
    write_mixed_slices()
    out = each("cut/ep3-9.ppm", "./cut/ep3-011.pgm", "lines/1.pam", "cut")
    expect run_command("encode cut lines -o {out}") == refusal(2, "--out would overwrite an input")
  })
}

// The files in a folder and below it, with what's in each.
fn files_in(folder: Str) -> Map<Text, List<u8>> {
  var found = Map<Text, List<u8>>()
  scenarios.main_host().edit_disk(disk => {
    for path, bytes in disk.files {
      if path.strip_prefix("{folder}/") is some(name) { found[name] = copy bytes }
    }
  })

  found
}

test "an episode's slices replace the old ones, and can be coded again" with scenarios {
  with_layers(() => {
    write_file("c.ppm", ppm(2, "abcdefghijklmnopqrstuvwxyz0123"))
    write_file("i.pam", ink_pam(2, "ABC\0DEF\0000@GHI\0JKL\0MNO\0PQR\0STU\0VWX\0000\u{7f}"))
    write_file("row.ppm", ppm(2, "abcdef"))
    for name in ["001.png", "003.png", "0002.ppm"] { write_file("up/{name}", "an old slice\n") }
    write_file("up/5.clear", ink_pam(2, "\0".repeat(40)))
    for command in [
      "encode c.ppm i.pam -t 0 --strip-rows 2 -o a.cmf",
      "decode a.cmf --slice-rows 3 -o up",
      "encode up up/5.clear -t 0 -o b.cmf",
      "decode a.cmf --layer ink --from 1 --slice-rows 3 --format netpbm -o new",
      "encode row.ppm new/002.pam -t 0 -o c.cmf",
    ] {
      expect run_command(command) == CommandResult {}
    }

    expect files_in("up").keys().sorted().join(" ") == "001.png 002.png 5.clear"
    expect run_command("decode b.cmf -o -") == printed(ppm(2, "abcdefYZ[jklmnopqrstuvwxyz0112"))
    expect run_command("decode c.cmf --layer ink -o -") == printed(ink_pam(2, "VWX\0000\u{7f}"))
  })
}

// Draws one picture, cuts it up by hand, and compares that with the slices in both formats.
fn expect_slices(options: Str, slice_rows: Int) {
  expect run_command("decode coded {options} -o view") == CommandResult {}
  (whole, header_size) = netpbm.parse_header(contents("view"))
  row_size = whole.width * whole.layout.channels
  var as_netpbm = Map<Text, List<u8>>(), as_png = Map<Text, List<u8>>()
  for rows in contents("view")[header_size..].chunks(slice_rows * row_size) {
    number = (as_png.size + 1).zero_pad(3)
    slice = concat([netpbm.head(raster.Header { ..whole, height: rows.size / row_size }), rows])
    as_netpbm["{number}.{if options.contains("ink") { "pam" } else { "ppm" }}"] = slice
    as_png["{number}.png"] = slice
  }

  cut = "{options} --slice-rows {slice_rows} -o up.ppm"
  expect run_command("decode - {cut} --format netpbm", input: contents("coded")) == CommandResult {}
  expect files_in("up.ppm") == as_netpbm
  expect run_command("decode coded {cut}") == CommandResult {}
  expect as_png == Map.of(files_in("up.ppm").entry_list(), file => {
    (header, pixels) = png.pixels_in(file.value)
    (file.key, concat([netpbm.head(header), pixels]))
  })
}

test "slices of any rows of any layer hold what one picture would" with scenarios {
  with_layers(() => {
    (layer, slice_rows) = (each(Layer.all), each(1..=6))
    expect run_command(encode_it) == CommandResult {}
    for top in 0..5 {
      for rows in 1..=6 - top {
        expect_slices("--layer {layer.name} --from {top} --rows {rows}", slice_rows)
      }
    }
  })
}

test "slices that are drawn at the same time come out in order" with scenarios {
  with_layers(() => {
    encode_tall()
    expect_slices(each("", "--from 76", "--from 300 --rows 513"), each(100, 256, 700))
  })
}

test "slices that can't be drawn are refused, and the folder is left alone" with scenarios {
  with_layers(() => {
    (options, exit_code, message) = each(
      ("coded -o -", 2, "--slice-rows needs a folder for --out, not -"),
      ("missing -o -", 2, "--slice-rows needs a folder for --out, not -"),
      ("coded -o up --from 5", 2, "--from is past the last row, which is 4"),
      ("up/7.pam -o up", 2, "the slices in --out would overwrite an input"),
      ("coded -o coded", 2, "--out would overwrite an input"),
      ("short -o up", 1, "short: strip 2 is cut short"),
      ("long -o up", 1, "long: there's more data after the last strip"),
      ("coded -o ink", 3, "ink: it isn't a folder"),
      ("coded -o up/no/parent", 3, "up/no/parent: no such file or folder"),
    )

    expect run_command(encode_it) == CommandResult {}
    coded = contents("coded")
    write_file("up/001.png", "old")
    write_file("up/7.pam", coded)
    write_file("short", coded[..coded.size - 1])
    write_file("long", concat([coded, "x"]))
    before = files_in("up")
    expect run_command("decode {options} --slice-rows 2") == refusal(exit_code, message)
    expect files_in("up") == before
  })
}

test "a slice may have as many rows as --rows may, if its format can hold them" with scenarios {
  with_layers(() => {
    expect run_command(encode_it) == CommandResult {}
    expect_slices("", 0xffff_ffff)
    for rows in [0, 1 << 32] {
      expect run_command("decode coded --slice-rows {rows} -o up").exit_code == 2
    }

    header = container.Header { width: 1, height: 0xffff_ffff, strip_rows: 1, tolerance: 0 }
    write_file("coded", header.bytes())
    expect run_command("decode coded --slice-rows {1 << 31} -o up")
      == refusal(2, "a PNG can't have more than 2,147,483,647 rows, so use fewer --slice-rows")
    for options in ["1", "{chunks.max_number}", "{1 << 31} --format netpbm"] {
      expect run_command("decode coded -o up --slice-rows {options}")
        == refusal(1, "coded: strip 0 is cut short")
    }
  })
}

// A revision that's shorter and has another layer, so no slice of it is like one of the old.
const draw_old = "decode coded --slice-rows 2 --layer ink -o up"
const draw_new = "decode coded --slice-rows 3 -o up"

fn slices_in(folder: Str) -> Map<Text, List<u8>> {
  var slices = files_in(folder)
  slices.retain((name, _) => not name.starts_with(".comicfill-"))
  slices
}

fn is_part_of(part: Map<Text, List<u8>>, whole: Map<Text, List<u8>>) -> Bool {
  part.all((name, bytes) => whole.get(name) is some(same) and same == bytes)
}

test "whatever fails, two revisions' slices aren't mixed, and the next run finishes the job"
    with scenarios {
  with_layers(() => {
    expect run_command(encode_it) == CommandResult {}
    write_file("up/notes.txt", "mine")
    expect run_command(draw_new) == CommandResult {}
    new = files_in("up")
    expect run_command(draw_old) == CommandResult {}
    before = files_in("up")

    var run = CommandResult {}
    simulate(() => { run = run_command(draw_new) })
    left = slices_in("up")
    expect left.has("notes.txt") and (is_part_of(left, before) or is_part_of(left, new))
    if run.exit_code == 0 { expect left == new }
    if scenarios.current_failure() is some(:kill) and left.has("001.png") {
      expect left == before or left == new
    }

    // If the disk won't let them be put back, the old slices are still kept.
    if run.exit_code == 3 {
      all = files_in("up").values()
      expect before.all((_, bytes) => all.has(bytes))
    }

    expect run_command(draw_new) == CommandResult {}
    scenarios.power_loss()
    expect files_in("up") == new
  })
}

test "slices in a new folder survive a power cut once a run has succeeded" with scenarios {
  with_layers(() => {
    expect run_command(encode_it) == CommandResult {}
    expect run_command("decode coded --slice-rows 3 -o whole") == CommandResult {}
    simulate(() => { _ = run_command(draw_new) })
    expect run_command(draw_new) == CommandResult {}
    scenarios.power_loss()
    expect files_in("up") == files_in("whole")
  })
}

test "two runs that draw into one folder take turns" with scenarios {
  with_layers(() => {
    expect run_command(encode_it) == CommandResult {}
    if each(true, false) { write_file("up/004.png", "old") }
    check_concurrent(draw_old, draw_new)
  })
}

test "a folder that can't be written is left as it was" with scenarios {
  with_layers(() => {
    expect run_command(encode_it) == CommandResult {}
    expect run_command(draw_old) == CommandResult {}
    before = files_in("up")
    scenarios.main_host().edit_disk(disk => {
      if each(true, false) { disk.denied = ["up"] } else { disk.free_bytes = 100 }
    })

    expect run_command(draw_new).exit_code == 3
    expect files_in("up") == before
  })
}

fn rename(from: Path, to: Path) {
  scenarios.main_host().edit_disk(disk => {
    with Fs = edit disk { expect Fs.rename(:path(from), :path(to)) is :done }
  })
}

fn make_link(target: Path, at: Path) {
  scenarios.main_host().edit_disk(disk => {
    with Fs, Disk, FileInfo, FileControl = edit disk {
      file_details.make_symlink(target, at) catch e { panic("{e}") }
    }
  })
}

type Move = link_moved | renamed | renamed_and_remade | swapped

// Returns where ep1 and ep2 are afterwards.
fn Move.make(self) -> (Text, Text) {
  if self is :link_moved {
    rename("next", "latest")
    return ("ep1", "ep2")
  }

  rename("ep1", "sent")
  if self is :renamed_and_remade { rename("blank", "ep1") }
  if self is :swapped { rename("ep2", "ep1") }
  ("sent", if self is :swapped { "ep1" } else { "ep2" })
}

// No run that draws these few slices takes more.
const max_operations = 130

test "whenever the folder moves, one folder gets just the new slices, or nothing changes"
    with scenarios {
  set_time_limit(120s)
  with_layers(() => {
    (move, out, input) = each(
      (Move.link_moved, "latest", "coded"),
      (Move.link_moved, "latest", "ep2/7.png"),
      (Move.renamed, "ep1", "coded"),
      (Move.renamed_and_remade, "ep1", "coded"),
      (Move.swapped, "ep1", "coded"),
    )

    expect run_command(encode_it) == CommandResult {}
    expect run_command(draw_new) == CommandResult {}

    // Each episode has a folder where the other has a slice.
    for name in ["001.png", "003.png/mine", "004.png", "005.png"] { write_file("ep1/{name}", "a") }
    for name in ["001.png", "003.png", "004.png/mine"] { write_file("ep2/{name}", "b") }
    write_file("ep2/7.png", contents("coded"))
    make_link("ep1", "latest")
    make_link("ep2", "next")
    scenarios.main_host().edit_disk(disk => { disk.folders["blank"] = true })
    before = [files_in("ep1"), files_in("ep2"), Map()]

    operation = each(1..=max_operations)
    (run, places) = sim.pause_at_file_operation(
      operation,
      1m,
      () => run_command("decode {input} --slice-rows 3 -o {out}"),
      _ => move.make(),
    )

    if operation == max_operations { expect places is none }
    (first, second) = places else ("ep1", "ep2")
    third = if first == "ep1" or second == "ep1" { "blank" } else { "ep1" }
    after = [files_in(first), files_in(second), files_in(third)]
    changed = [0, 1, 2].filter(at => after[at] != before[at])
    if run.exit_code != 0 {
      expect changed.is_empty()
      expect run.exit_code == 3 or (run.exit_code, input) == (2, "ep2/7.png")
      expect places is not none
      return
    }

    expect changed.size == 1
    var expected = files_in("up")
    for name, bytes in before[changed[0]] {
      if name.ends_with("/mine") { expected[name] = bytes }
    }

    expect after[changed[0]] == expected
    expect read_file_bytes(input) is not none
  })
}

test "whenever a run is asked to stop, it stops with the old slices or succeeds with the new"
    with scenarios {
  set_time_limit(120s)
  with_layers(() => {
    stop = each(SignalKind.int, :term, :hup, :quit)
    expect run_command(encode_it) == CommandResult {}
    expect run_command(draw_new) == CommandResult {}
    new = files_in("up")
    expect run_command(draw_old) == CommandResult {}
    before = files_in("up")

    (operation, process) = (each(1..=max_operations), start_command(draw_new))
    (exit_code, was_drawing) = sim.pause_at_file_operation(
      operation,
      1m,
      () => process.wait_for_exit(2m),
      _ => {
        is_drawing = slices_in("up") == before and files_in("up/.comicfill-new") != new

        // Someone who sees no answer asks again.
        process.signal(stop)
        scenarios.wait(1s)
        process.signal(stop)
        is_drawing
      },
    )

    if operation == max_operations { expect was_drawing is none }
    if was_drawing == true or exit_code != 0 {
      expect exit_code == Int(stop.exit_code())
      expect slices_in("up") == before
    } else {
      expect files_in("up") == new
    }
  })
}

test "in the working folder too, an old slice is removed and a folder with such a name is kept"
    with scenarios {
  with_layers(() => {
    write_file("004.ppm", ppm(1, "old"))
    write_file("003.ppm/keep.pgm", pgm(1, "k"))
    write_file("dot.pam", pam(1, 2, "\0\0"))
    expect run_command(encode_it) == CommandResult {}
    expect run_command("decode coded --slice-rows 3 --format netpbm -o .") == CommandResult {}
    expect run_command("encode 003.ppm/keep.pgm dot.pam -o c.cmf") == CommandResult {}
    expect run_command("encode 004.ppm dot.pam -o c.cmf")
      == refusal(3, "004.ppm: no such file or folder")
  })
}
