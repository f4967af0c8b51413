// A layer as a stack of pictures: a single one, or a folder's slices. Only one of them is open at a
// time, since there may be thousands.
import io
import ./failures { BadInput }
import ./input_slices
import ./links { Home, LinksOut }
import ./picture_file { Picture, Piece }
import ./raster { Height, Layout, Width }

// What the command line names as a layer. A picture with no path is standard input.
pub type Input = picture(Path?) | folder(Path, slice_names: List<Text>)

pub fn Input.at(path: Path?) -> Input {
  if path is some(folder) and Home.at(folder) is some(home) {
    return :folder(folder, home.folder.list_names()
      .filter(name => { input_slices.is_slice_name(name) and is_file(home, name) }))
  }

  :picture(path)
}

fn is_file(home: Home, name: Str) -> Bool {
  match home.follow(name) {
    :inside(entry) => entry.kind is :file
    :nowhere => false
    :outside => fail LinksOut { file: home.folder.name_of(name), folder: "its folder" }
  }
}

// Everything that's read, and so mustn't be overwritten.
pub fn Input.each_path<E>(self, visit: fn(Path?) fails E) {
  match self {
    :picture(path) => visit(path)
    :folder(folder, names) => {
      visit(folder)
      for name in names { visit("{folder}/{name}") }
    }
  }
}

pub type Role = colors | ink

// A layer is read in two stages. One thread takes bands off the stack in order, and then any core
// gets their pixels from the loader. Only `Input.open` makes either, and it makes them together.
pub data OpenLayer { stack: Stack, loader: Loader }

pub fn Input.open(self, role: Role) -> OpenLayer {
  file = if self is :picture(some(path)) { some(io.open(path)) } else { none }
  stack = match self {
    :picture(_) => stack_of_one(picture_file.open(file), role)
    :folder(folder, names) => stack_of_slices(folder, names, role)
  }

  OpenLayer { stack, loader: Loader { file, role } }
}

data Slice { path: Path, name: Text, header: raster.Header }

// `picture` is the one that's being read, and `below` has the rest, with the next one last.
pub type Stack {
  pub readonly name: Text,
  pub readonly width: Width,
  pub readonly height: Height,
  pub readonly is_solid_ink: Bool,  // as far as it has been read
  picture: Picture,
  below: List<Slice> = [],
}

fn stack_of_one(take picture: Picture, role: Role) -> Stack {
  (width, height) = (picture.header.width, picture.header.height)
  Stack { name: picture.name(), width, height, is_solid_ink: role is :ink, picture }
}

// The coded file begins with the episode's size, so every slice's header is read first.
fn stack_of_slices(folder: Path, names: [Text], role: Role) -> Stack {
  name = folder.display()
  in_order = input_slices.stacked(names) catch e {
    fail BadInput { file: name, reason: e.message() }
  }

  picture = picture_file.open_slice("{folder}/{in_order[0]}")
  width = picture.header.width
  var below = List<Slice>(), height: Height = picture.header.height
  for slice_name in in_order[1..] {
    path: Path = "{folder}/{slice_name}"
    slice = picture_file.open_slice(path)
    if slice.header.width != width {
      fail slice.refusal("its width is {slice.header.width}, but that of {in_order[0]} is {width}")
    }

    height = Height.of(height + slice.header.height)
      else fail BadInput { file: name, reason: raster.size_rule }
    below.push(Slice { path, name: slice.name(), header: slice.header })
  }

  below.reverse()
  Stack { name, width, height, is_solid_ink: role is :ink, picture, below }
}

pub fn Stack.can_seek(self) -> Bool { @picture.can_seek }

// The name of the highest picture that has no transparency.
pub fn Stack.first_opaque(self) -> Text? {
  if not @picture.header.layout.has_alpha { return @picture.name() }
  @below.last_where(slice => not slice.header.layout.has_alpha)?.name
}

// Some rows of one picture.
pub data Band { layout: Layout, piece: Piece }

pub fn Stack.next_rows(edit self, rows: Int) -> List<Band> {
  var bands = List<Band>(), left = rows
  while left > 0 {
    if @picture.rows_left == 0 { @open_next() }
    count = min(left, @picture.rows_left)
    piece = @picture.next_rows(count, edit @is_solid_ink)
    bands.push(Band { layout: @picture.header.layout, piece })
    left -= count
  }

  bands
}

fn Stack.open_next(edit self) {
  @picture.finish()
  slice = @below.pop() else panic("no rows are asked for below the last slice")
  @picture = picture_file.open_slice(slice.path)
  if @picture.header != slice.header { fail io.error(slice.path, :changed) }
}

pub fn Stack.finish(edit self) { @picture.finish() }

// `file` is the one that bands may be left in, if the layer is a single file.
pub type Loader { file: io.File?, role: Role }

// Puts the bands' pixels in `buffer`, as RGB for the colors and with alpha for the ink.
pub fn Loader.load(self, take bands: List<Band>, edit buffer: List<u8>) {
  for at, band in take bands {
    var more = List<u8>()
    edit pixels = if at == 0 { buffer } else { more }
    (take band.piece).load(@file, edit pixels)
    match @role {
      :colors => raster.make_rgb(edit pixels, band.layout)
      :ink => raster.make_rgb_alpha(edit pixels, band.layout)
    }

    buffer.append(more)
  }
}
