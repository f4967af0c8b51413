import cli
import io
import system
import ./decoding { Layer }
import ./encoding
import ./failures { BadInput, BadRequest }
import ./inputs
import ./links { LinksOut }
import ./output { Output, PictureFormat }
import ./png/chunks
import ./raster { Height }
import ./report
import ./slice_folder
import ./slicing { Slicing }
import ./strip { Rows }

// Stores a comic's colors as flat and graded regions beneath its ink.
data Options { command: Command }

type Command =
  | encode(colors: cli.FileOrDash, ink: cli.FileOrDash, Encode)  // code two pictures or folders
  | decode(file: cli.FileOrDash, Decode)  // draw an episode as PNG or Netpbm
  | info(file: cli.FileOrDash)  // check an episode, and count what's in it

data Encode {
  out: cli.FileOrDash,     // where to write the coded episode
  tolerance: u8 = 2,       // how many levels any channel of the finished page may be off by
  strip_rows: Rows = 256,  // how many rows are coded together
}

data Decode {
  out: cli.FileOrDash,     // where to write the picture, or the folder for its slices
  layer: Layer = :page,    // what to draw
  from: u32 = 0,           // the first row to draw, where the top one is 0
  rows: Height?,           // how many rows to draw, or fewer if the episode ends first
  slice_rows: Height?,     // draw slices of this many rows, in place of the folder's old ones
  format: PictureFormat?,  // png by default for slices or if --out ends in .png, otherwise netpbm
}

Options is cli.Cli { command as "COMMAND" }
Encode is cli.Cli { out as "-o --out FILE", tolerance as "-t --tolerance" }

Decode is cli.Cli {
  out as "-o --out FILE", layer as "--layer", format as "--format"
}

// The only ways to change files are to save one whole and to replace a folder's slices, so a run
// that fails leaves them as they were. Only a slice's draft is ever opened to be added to.
claim never uses files except [
  files.read,
  io.save_or_print,
  slice_folder.replace,
  slice_folder.Drafts.create,
  io.File.add,
]

fn encode(colors_file: cli.FileOrDash, ink_file: cli.FileOrDash, options: Encode) {
  (colors, ink) = inputs.open_layers(colors_file.path(), ink_file.path(), options.out.path())
  encoding.write(colors, ink, options.strip_rows, options.tolerance, options.out.path())
}

fn decode(file: cli.FileOrDash, options: Decode) {
  episode = inputs.open_episode(
    file.path(),
    if options.slice_rows is none {
      :file(options.out.path())
    } else {
      :slices(folder_in(options))
    },
  )

  (top, height) = (Int(options.from), episode.header.height)
  if top >= height {
    fail BadRequest { reason: "--from is past the last row, which is {height - 1}" }
  }

  bottom = min(top + (options.rows else height), height)
  (width, layer) = (episode.header.width, options.layer)
  whole = raster.Header { width, height: bottom - top, layout: layer.layout }
  if options.slice_rows is some(slice_rows) {
    (slicing, format) = (Slicing { whole, slice_rows }, options.format else :png)
    refuse_too_tall(slicing.header_of(0), format, "fewer --slice-rows")
    var unread = some(episode)
    slice_folder.replace(folder_in(options), inputs.stat_of(file.path()), drafts => {
      source = unread.take() else panic("the slices are drawn once")
      decoding.write(source, layer, top, bottom, :slices(drafts, slicing, format))
    })
  } else {
    format = options.format else format_for(options.out.text())
    refuse_too_tall(whole, format, "--rows")
    decoding.write(episode, layer, top, bottom, :file(options.out.path(), Output.of(whole, format)))
  }
}

fn folder_in(options: Decode) -> Path {
  options.out.path() else fail BadRequest { reason: "--slice-rows needs a folder for --out, not -" }
}

fn refuse_too_tall(picture: raster.Header, format: PictureFormat, remedy: Str) {
  if format is :png and picture.height > chunks.max_number {
    fail BadRequest { reason: "a PNG can't have more than 2,147,483,647 rows, so use {remedy}" }
  }
}

fn format_for(name: Str) -> PictureFormat {
  if name.bytes.ends_with_no_case_ascii(".png") { :png } else { :netpbm }
}

fn info(file: cli.FileOrDash) {
  var episode = inputs.open_episode(file.path(), :file(none))
  io.write_stdout(report.summary(edit episode))
}

fn run(command: Command) {
  match command {
    :encode(colors, ink, options) => encode(colors, ink, options)
    :decode(file, options) => decode(file, options)
    :info(file) => info(file)
  }
}

fn complain(exit_code: u8, message: Str) -> u8 {
  io.report(exit_code, "comicfill: {system.unquoted_line(message)}")
}

fn main() -> u8 {
  options = cli.read<Options>("comicfill") catch e { return cli.report(e) }
  run(options.command) catch failure {
    return match failure {
      BadInput(bad) => complain(1, "{bad.file}: {bad.reason}")
      BadRequest(bad) => complain(2, bad.reason)
      LinksOut(link) => complain(3, "{link.file}: it links out of {link.folder}")
      io.Error(e) => complain(3, e.unquoted())
    }
  }

  0
}
