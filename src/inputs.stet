// The commands open all their inputs here, and package.stet keeps them from doing it elsewhere.
// Nothing is opened until it has passed `refuse_link_out` and `refuse_loss`.
import io
import ./coded_file { Episode }
import ./failures { BadRequest }
import ./links { Home, LinksOut }
import ./output_folder
import ./stack { Input, OpenLayer }

// What a run is going to write. Here and below, no path means a standard stream, which the shell
// may have redirected to a file.
pub type Destination = file(Path?) | slices(folder: Path)

fn Destination.path(self) -> Path? {
  match self {
    :file(path) => path
    :slices(folder) => folder
  }
}

// Returns the colors and the ink.
pub fn open_layers(colors: Path?, ink: Path?, out: Path?) -> (OpenLayer, OpenLayer) {
  if colors is none and ink is none {
    fail BadRequest { reason: "only one layer can come from standard input" }
  }

  destination = Destination.file(out)
  refuse_link_out(colors, destination)
  refuse_link_out(ink, destination)
  (color_input, ink_input) = (safe_layer(colors, destination), safe_layer(ink, destination))
  (color_input.open(:colors), ink_input.open(:ink))
}

fn safe_layer(path: Path?, destination: Destination) -> Input {
  input = Input.at(path)
  input.each_path(read_path => refuse_loss(read_path, destination))
  input
}

pub fn open_episode(path: Path?, destination: Destination) -> Episode {
  refuse_link_out(path, destination)
  refuse_loss(path, destination)
  coded_file.open(path)
}

// Which file an input is, however it's named.
pub fn stat_of(input: Path?) -> io.Stat? { io.stat(input else "/dev/stdin") }

// The program may write in the output folder, so it isn't allowed to trust a link that's there.
fn refuse_link_out(input: Path?, destination: Destination) {
  (some(file), some(folder)) = (input, destination.path()) else return
  if Home.at(folder) is some(home) and home.sends_out(file) {
    fail LinksOut { file: file.display(), folder: "the output folder" }
  }
}

// Fails if the run would remove the input as an old slice, or write over it.
fn refuse_loss(input: Path?, destination: Destination) {
  from = stat_of(input) else return
  if destination is :slices(folder)
      and Home.at(folder) is some(home)
      and output_folder.would_remove(home, from) {
    fail BadRequest { reason: "the slices in --out would overwrite an input" }
  }

  output = destination.path()
  to = io.stat(output else "/dev/stdout") else return

  // What's written to a socket or a terminal isn't what's read from it.
  if from.is_same_file(to) and from.kind is not :socket | :char_device {
    name = if output is none { "standard output" } else { "--out" }
    fail BadRequest { reason: "{name} would overwrite an input" }
  }
}
