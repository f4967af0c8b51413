// A layer as a stack of pictures: a single one, or a folder's slices. Only one of them is open at a
// time, since there may be thousands.
import io
import ./failures { BadInput }
import ./links { Home, LinksOut }
import ./picture_file { Picture, Piece }
import ./raster { Height, Layout, Width }
import ./slices

// What the command line names as a layer. A picture with no path is standard input.
pub type Input = picture(Path?) | folder(Path, slice_names: List<Text>)

pub fn Input.at(path: Path?) -> Input {
  if path is some(folder) and Home.at(folder) is some(home) {
    return :folder(folder, home.folder.list_names()
      .filter(name => { slices.is_slice_name(name) and is_file(home, name) }))
  }

  :picture(path)
}

fn is_file(home: Home, name: Str) -> Bool {
  match home.follow(name) {
    :inside(entry) => entry.kind is :file
    :nowhere => false
    :outside => fail LinksOut { file: home.folder.name_of(name), folder: "its folder" }
  }
}

// Everything that's read, and so mustn't be overwritten.
pub fn Input.each_path<E>(self, visit: fn(Path?) fails E) {
  match self {
    :picture(path) => visit(path)
    :folder(folder, names) => {
      visit(folder)
      for name in names { visit("{folder}/{name}") }
    }
  }
}

// The file that the cores may read for themselves, if the layer is a single file.
pub fn Input.open_source(self) -> io.File? {
  :picture(path) = self else return none
  picture_file.open_source(path)
}

data Slice { path: Path, name: Text, header: raster.Header }

// `picture` is the one that's being read, and `below` has the rest, with the next one last.
pub type Stack {
  pub readonly name: Text,
  pub readonly width: Width,
  pub readonly height: Height,
  picture: Picture,
  below: List<Slice> = [],
}

// `source` is what the input's `open_source` returned.
pub fn Input.open(self, source: io.File?) -> Stack {
  if self is :folder(folder, names) { return open_folder(folder, names) }
  picture = picture_file.open_picture(source)
  (width, height) = (picture.header.width, picture.header.height)
  Stack { name: picture.name(), width, height, picture }
}

// The coded file begins with the episode's size, so every slice's header is read first.
fn open_folder(folder: Path, names: [Text]) -> Stack {
  name = folder.display()
  in_order = slices.stacked(names) catch e { fail BadInput { file: name, reason: e.message() } }
  picture = picture_file.open_slice("{folder}/{in_order[0]}")
  width = picture.header.width
  var below = List<Slice>(), height: Height = picture.header.height
  for slice_name in in_order[1..] {
    path: Path = "{folder}/{slice_name}"
    slice = picture_file.open_slice(path)
    if slice.header.width != width {
      fail slice.refusal("its width is {slice.header.width}, but that of {in_order[0]} is {width}")
    }

    height = Height.of(height + slice.header.height)
      else fail BadInput { file: name, reason: raster.size_rule }
    below.push(Slice { path, name: slice.name(), header: slice.header })
  }

  below.reverse()
  Stack { name, width, height, picture, below }
}

pub fn Stack.can_seek(self) -> Bool { @picture.can_seek }

// The name of the highest picture that has no transparency.
pub fn Stack.first_opaque(self) -> Text? {
  if not @picture.header.layout.has_alpha { return @picture.name() }
  @below.last_where(slice => not slice.header.layout.has_alpha)?.name
}

// Some rows of one picture.
pub data Band { layout: Layout, piece: Piece }

pub fn Stack.next_rows(edit self, rows: Int) -> List<Band> {
  var bands = List<Band>(), left = rows
  while left > 0 {
    if @picture.rows_left == 0 { @open_next() }
    count = min(left, @picture.rows_left)
    bands.push(Band { layout: @picture.header.layout, piece: @picture.next_rows(count) })
    left -= count
  }

  bands
}

// Whether the rows that `next_rows` has just returned hide all that's beneath them.
pub fn Stack.is_solid(edit self, bands: [Band]) -> Bool {
  for band in bands {
    is_solid = match band.piece {
      :held(bytes) => raster.is_solid(bytes, band.layout)
      :stored(at, size) => raster.is_solid(@picture.read_stored(at, size), band.layout)
    }

    if not is_solid { return false }
  }

  true
}

fn Stack.open_next(edit self) {
  @picture.finish()
  slice = @below.pop() else panic("no rows are asked for below the last slice")
  @picture = picture_file.open_slice(slice.path)
  if @picture.header != slice.header { fail io.error(slice.path, :changed) }
}

pub fn Stack.finish(edit self) { @picture.finish() }

// Puts the bands' pixels in `buffer`, each after `convert` has given it the layout that's wanted.
pub fn load(
  take bands: List<Band>,
  source: io.File?,
  edit buffer: List<u8>,
  convert: fn(edit List<u8>, Layout),
) {
  for at, band in take bands {
    var more = List<u8>()
    edit pixels = if at == 0 { buffer } else { more }
    (take band.piece).load(source, edit pixels)
    convert(edit pixels, band.layout)
    buffer.append(more)
  }
}
