import cli
import io
import system
import ./coded_file
import ./decoding { Layer }
import ./encoding
import ./failures { BadInput, BadRequest }
import ./links { Home, LinksOut }
import ./output { Output, PictureFormat }
import ./png/chunks
import ./raster { Height }
import ./report
import ./slice_folder
import ./slicing { Slicing }
import ./stack { Input }
import ./strip { Rows }

// Stores a comic's colors as flat and graded regions beneath its ink.
data Options { command: Command }

type Command =
  | encode(colors: cli.FileOrDash, ink: cli.FileOrDash, Encode)  // code two pictures or folders
  | decode(file: cli.FileOrDash, Decode)  // draw an episode as PNG or Netpbm
  | info(file: cli.FileOrDash)  // check an episode, and count what's in it

data Encode {
  out: cli.FileOrDash,     // where to write the coded episode
  tolerance: u8 = 2,       // how many levels any channel of the finished page may be off by
  strip_rows: Rows = 256,  // how many rows are coded together
}

data Decode {
  out: cli.FileOrDash,     // where to write the picture, or the folder for its slices
  layer: Layer = :page,    // what to draw
  from: u32 = 0,           // the first row to draw, where the top one is 0
  rows: Height?,           // how many rows to draw, or fewer if the episode ends first
  slice_rows: Height?,     // draw slices of this many rows, in place of the folder's old ones
  format: PictureFormat?,  // png by default for slices or if --out ends in .png, otherwise netpbm
}

Options is cli.Cli { command as "COMMAND" }
Encode is cli.Cli { out as "-o --out FILE", tolerance as "-t --tolerance" }

Decode is cli.Cli {
  out as "-o --out FILE", layer as "--layer", format as "--format"
}

// The only ways to change files are to save one whole and to replace a folder's slices, so a run
// that fails leaves them as they were. Only a slice's draft is ever opened to be added to.
claim never uses files except [
  files.read,
  io.save_or_print,
  slice_folder.replace,
  slice_folder.Drafts.create,
  io.File.add,
]

fn encode(colors_file: cli.FileOrDash, ink_file: cli.FileOrDash, options: Encode) {
  if colors_file.path() is none and ink_file.path() is none {
    fail BadRequest { reason: "only one layer can come from standard input" }
  }

  refuse_link_out(colors_file.path(), options.out.path())
  refuse_link_out(ink_file.path(), options.out.path())
  color_input = Input.at(colors_file.path())
  color_input.each_path(path => refuse_overwrite(path, options.out.path()))
  ink_input = Input.at(ink_file.path())
  ink_input.each_path(path => refuse_overwrite(path, options.out.path()))
  (colors, ink) = (color_input.open(:colors), ink_input.open(:ink))
  encoding.write(colors, ink, options.strip_rows, options.tolerance, options.out.path())
}

fn decode(file: cli.FileOrDash, options: Decode) {
  refuse_link_out(file.path(), options.out.path())
  if options.slice_rows is not none { refuse_removal(file.path(), folder_in(options)) }
  refuse_overwrite(file.path(), options.out.path())
  episode = coded_file.open(file.path())
  (top, height) = (Int(options.from), episode.header.height)
  if top >= height {
    fail BadRequest { reason: "--from is past the last row, which is {height - 1}" }
  }

  bottom = min(top + (options.rows else height), height)
  (width, layer) = (episode.header.width, options.layer)
  whole = raster.Header { width, height: bottom - top, layout: layer.layout }
  if options.slice_rows is some(slice_rows) {
    (slicing, format) = (Slicing { whole, slice_rows }, options.format else :png)
    refuse_too_tall(slicing.header_of(0), format, "fewer --slice-rows")
    var unread = some(episode)
    slice_folder.replace(folder_in(options), stat_of(file.path()), drafts => {
      source = unread.take() else panic("the slices are drawn once")
      decoding.write(source, layer, top, bottom, :slices(drafts, slicing, format))
    })
  } else {
    format = options.format else format_for(options.out.text())
    refuse_too_tall(whole, format, "--rows")
    decoding.write(episode, layer, top, bottom, :file(options.out.path(), Output.of(whole, format)))
  }
}

fn folder_in(options: Decode) -> Path {
  options.out.path() else fail BadRequest { reason: "--slice-rows needs a folder for --out, not -" }
}

fn refuse_too_tall(picture: raster.Header, format: PictureFormat, remedy: Str) {
  if format is :png and picture.height > chunks.max_number {
    fail BadRequest { reason: "a PNG can't have more than 2,147,483,647 rows, so use {remedy}" }
  }
}

fn format_for(name: Str) -> PictureFormat {
  if name.bytes.ends_with_no_case_ascii(".png") { :png } else { :netpbm }
}

fn info(file: cli.FileOrDash) {
  refuse_overwrite(file.path(), none)
  var episode = coded_file.open(file.path())
  io.write_stdout(report.summary(edit episode))
}

// The program may write in the output folder, so it isn't allowed to trust a link that's there.
fn refuse_link_out(input: Path?, output: Path?) {
  (some(file), some(folder)) = (input, output) else return
  if Home.at(folder) is some(home) and home.sends_out(file) {
    fail LinksOut { file: file.display(), folder: "the output folder" }
  }
}

fn stat_of(input: Path?) -> io.Stat? { io.stat(input else "/dev/stdin") }

// None stands for a standard stream, which the shell may have redirected to a file.
fn refuse_overwrite(input: Path?, output: Path?) {
  from = stat_of(input) else return
  to = io.stat(output else "/dev/stdout") else return

  // What's written to a socket or a terminal isn't what's read from it.
  if from.is_same_file(to) and from.kind is not :socket | :char_device {
    name = if output is none { "standard output" } else { "--out" }
    fail BadRequest { reason: "{name} would overwrite an input" }
  }
}

fn refuse_removal(input: Path?, folder: Path) {
  from = stat_of(input) else return
  if Home.at(folder) is some(home) and slice_folder.would_remove(home, from) {
    fail BadRequest { reason: "the slices in --out would overwrite an input" }
  }
}

fn run(command: Command) {
  match command {
    :encode(colors, ink, options) => encode(colors, ink, options)
    :decode(file, options) => decode(file, options)
    :info(file) => info(file)
  }
}

fn complain(exit_code: u8, message: Str) -> u8 {
  io.report(exit_code, "comicfill: {system.unquoted_line(message)}")
}

fn main() -> u8 {
  options = cli.read<Options>("comicfill") catch e { return cli.report(e) }
  run(options.command) catch failure {
    return match failure {
      BadInput(bad) => complain(1, "{bad.file}: {bad.reason}")
      BadRequest(bad) => complain(2, bad.reason)
      LinksOut(link) => complain(3, "{link.file}: it links out of {link.folder}")
      io.Error(e) => complain(3, e.unquoted())
    }
  }

  0
}
