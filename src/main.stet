import cli
import io
import system
import ./coded_file { Episode }
import ./decoding { Excerpt, Layer }
import ./encoding
import ./failures { BadInput, BadRequest }
import ./framing { Framing, PictureFormat }
import ./inputs
import ./links { LinksOut }
import ./output_folder
import ./output_slices { Slicing }
import ./png/chunks
import ./raster { Height }
import ./report
import ./strip { Rows }

// Stores a comic's colors as flat and graded regions beneath its ink.
data Options { command: Command }

type Command =
  | encode(colors: cli.FileOrDash, ink: cli.FileOrDash, Encode)  // code two pictures or folders
  | decode(file: cli.FileOrDash, Decode)  // draw an episode as PNG or Netpbm
  | info(file: cli.FileOrDash)  // check an episode, and count what's in it

data Encode {
  out: cli.FileOrDash,     // where to write the coded episode
  tolerance: u8 = 2,       // how many levels any channel of the finished page may be off by
  strip_rows: Rows = 256,  // how many rows are coded together
}

data Decode {
  out: cli.FileOrDash,     // where to write the picture, or the folder for its slices
  layer: Layer = :page,    // what to draw
  from: u32 = 0,           // the first row to draw, where the top one is 0
  rows: Height?,           // how many rows to draw, or fewer if the episode ends first
  slice_rows: Height?,     // draw slices of this many rows, in place of the folder's old ones
  format: PictureFormat?,  // png by default for slices or if --out ends in .png, otherwise netpbm
}

Options is cli.Cli { command as "COMMAND" }
Encode is cli.Cli { out as "-o --out FILE", tolerance as "-t --tolerance" }

Decode is cli.Cli {
  out as "-o --out FILE", layer as "--layer", format as "--format"
}

// The only ways to change files are to save one whole and to replace a folder's slices, so a run
// that fails leaves them as they were. Only a slice's draft is ever opened to be added to.
claim never uses files except [
  files.read,
  io.save_or_print,
  output_folder.replace,
  output_folder.Drafts.create,
  io.File.add,
]

fn encode(colors_file: Path?, ink_file: Path?, options: Encode) {
  (colors, ink) = inputs.open_layers(colors_file, ink_file, options.out.path())
  encoding.write(colors, ink, options.strip_rows, options.tolerance, options.out.path())
}

fn draw_picture(file: Path?, options: Decode) {
  out = options.out.path()
  episode = inputs.open_episode(file, :file(out))
  excerpt = excerpt_of(episode, options)
  (picture, format) = (excerpt.picture(episode), options.format else format_for(options.out.text()))
  refuse_too_tall(picture, format, "--rows")
  decoding.write(episode, excerpt, :file(out, Framing.of(picture, format)))
}

fn draw_slices(file: Path?, slice_rows: Height, options: Decode) {
  folder = options.out.path()
    else fail BadRequest { reason: "--slice-rows needs a folder for --out, not -" }
  episode = inputs.open_episode(file, :slices(folder))
  excerpt = excerpt_of(episode, options)
  slicing = Slicing { whole: excerpt.picture(episode), slice_rows }
  format = options.format else :png
  refuse_too_tall(slicing.header_of(0), format, "fewer --slice-rows")

  // Drawing uses up the episode. A closure can't give away what it captures, since it might be
  // called again, so this one takes the episode out of an optional.
  var unread = some(episode)
  output_folder.replace(folder, inputs.stat_of(file), drafts => {
    source = unread.take() else panic("the slices are drawn once")
    decoding.write(source, excerpt, :slices(drafts, slicing, format))
  })
}

fn excerpt_of(episode: Episode, options: Decode) -> Excerpt {
  (top, height) = (Int(options.from), episode.header.height)
  if top >= height {
    fail BadRequest { reason: "--from is past the last row, which is {height - 1}" }
  }

  Excerpt { layer: options.layer, top, bottom: min(top + (options.rows else height), height) }
}

fn refuse_too_tall(picture: raster.Header, format: PictureFormat, remedy: Str) {
  if format is :png and picture.height > chunks.max_number {
    fail BadRequest { reason: "a PNG can't have more than 2,147,483,647 rows, so use {remedy}" }
  }
}

fn format_for(name: Str) -> PictureFormat {
  if name.bytes.ends_with_no_case_ascii(".png") { :png } else { :netpbm }
}

fn info(file: Path?) {
  var episode = inputs.open_episode(file, :file(none))
  io.write_stdout(report.summary(edit episode))
}

fn run(command: Command) {
  match command {
    :encode(colors, ink, options) => encode(colors.path(), ink.path(), options)
    :decode(file, options) => match options.slice_rows {
      none => draw_picture(file.path(), options)
      some(slice_rows) => draw_slices(file.path(), slice_rows, options)
    }
    :info(file) => info(file.path())
  }
}

fn complain(exit_code: u8, message: Str) -> u8 {
  io.report(exit_code, "comicfill: {system.unquoted_line(message)}")
}

fn main() -> u8 {
  options = cli.read<Options>("comicfill") catch e { return cli.report(e) }
  run(options.command) catch failure {
    return match failure {
      BadInput(bad) => complain(1, "{bad.file}: {bad.reason}")
      BadRequest(bad) => complain(2, bad.reason)
      LinksOut(link) => complain(3, "{link.file}: it links out of {link.folder}")
      io.Error(e) => complain(3, e.unquoted())
    }
  }

  0
}
