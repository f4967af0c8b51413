// Follows links through an open folder. The program may not follow one out of a folder that it's
// given, and if it tries, the runtime prints advice for programmers. So they're followed here
// first, a name at a time, without looking at anything outside.
import file_details
import io
import system

// Linux takes a longer chain for a loop.
const max_links = 40

// A file that the program may not read, since a link takes it out of the folder that's described.
pub data LinksOut { file: Text, folder: Text }

// An open folder, and the paths that a link may know it by. Each is a list of names.
pub type Home { pub readonly folder: io.Folder, real: List<Text>, given: List<Text> }

// `folder` has just been opened from `path`. Fails if that has been moved since.
pub fn Home.new(take folder: io.Folder, path: Path) -> Home {
  real = names_in(io.real_path(path))
  (some(named), some(opened)) = (io.stat(path), folder.stat()) else fail io.error(path, :missing)
  if not named.is_same_file(opened) { fail io.error(path, :changed) }
  Home { folder, real, given: names_in(path.display()) }
}

// Opens a folder to read. Returns none if the path doesn't name one.
pub fn Home.at(path: Path) -> Home? {
  if io.stat(path)?.kind != :folder { return none }
  Home(io.Folder.open_to_read(path), path)
}

// An absolute path's first name is "/".
fn names_in(path: Str) -> List<Text> {
  var names: List<Text> = if path.starts_with("/") { ["/"] } else { [] }
  for name in path.split('/') {
    if name is not "" | "." { names.push(name) }
  }

  names
}

// The rest of the path, if it begins with the folder's.
fn below(folder: [Text], path: [Text]) -> Text? {
  if path.first_items(folder.size) == folder { path[folder.size..].join("/") } else { none }
}

pub type End = inside(io.Stat) | nowhere | outside

// `has_left` is true if it climbed out of the folder, even if it came back.
data Trail { end: End, links: Int, has_left: Bool }

// Fails with :invalid if the links form a loop.
fn Home.trail(self, path: Str) -> Trail {
  var place = copy @real, ahead = List<Text>(), links = 0, has_left = false
  var end = End.outside
  begin(path, edit place, edit ahead)
  while ahead.pop() is some(name) {
    match name[..] {
      "" | "." => {}
      ".." => place.truncate(max(place.size - 1, 1))
      else => place.push(name)
    }

    if place == @given { place = @real }
    inner = below(@real, place) else {
      (end, has_left) = (:outside, has_left or name == "..")
      continue
    }

    entry = @folder.stat(inner) else return Trail { end: :nowhere, links, has_left }
    end = :inside(entry)
    if entry.kind is :link {
      links += 1
      if links > max_links { fail @folder.error(path, :invalid) }
      _ = place.pop()
      target = system.decode_file_name(file_details.link_target_in(@folder, inner))
      begin(target, edit place, edit ahead)
    } else if entry.kind is not :folder and not ahead.is_empty() {
      return Trail { end: :nowhere, links, has_left }
    }
  }

  Trail { end, links, has_left }
}

// Puts the path before the names that are still ahead, of which the next is the last.
fn begin(path: Str, edit place: List<Text>, edit ahead: List<Text>) {
  if path.starts_with("/") { place = ["/"] }
  for name in reverse path.split('/').list() { ahead.push(name) }
}

// Where one of the folder's names leads. It has to stay inside all the way.
pub fn Home.follow(self, name: Str) -> End {
  trail = @trail(name)
  if trail.has_left { :outside } else { trail.end }
}

// Whether a path from the command line ends up outside the folder, by way of a link that's in it.
pub fn Home.sends_out(self, file: Path) -> Bool {
  text = file.display()
  names = names_in(text)
  from_here = if text.starts_with("/") { some(text) } else { below(@given, names) }
  if from_here is some(path) and @is_sent_out(path) { return true }

  // The two paths may differ by the working folder or a link, which the program may not look at.
  // But it can tell whether the file is itself one of the folder's links.
  name = names.last() else return false
  link = file_details.metadata(file, follow: false) else return false
  link.kind is :link
    and link.links == 1
    and file_details.metadata_in(@folder, name) is some(own)
    and own.is_same_file(link)
    and @is_sent_out(name)
}

fn Home.is_sent_out(self, path: Str) -> Bool {
  trail = @trail(path)
  trail.links > 0 and trail.end is :outside
}
