// Replaces the slices in a folder. The new ones are all drawn in a hidden folder first, and the old
// ones are only put aside until the new are in place, so a run that fails can leave it as it was.
import file_details
import io
import sockets
import ./links { End, Home }
import ./output_slices

const drafts_name = ".comicfill-new"
const put_aside_name = ".comicfill-old"

// Where the new slices wait, and the folder that they're for.
pub type Drafts { waiting: io.Folder, folder: read io.Folder }

pub fn Drafts.create(self, name: Str) -> io.File {
  replacing = if @folder.stat(name)?.kind == :file { name } else { none }
  @waiting.create_new(name, replacing, replacing_in: @folder)
}

// `draw` creates the new slices, and closes them. `input` is the file that it reads, which is
// never removed. Only main's own task may call this, since no other can hold off a signal.
pub fn replace<E>(path: Path, input: io.Stat?, draw: fn(Drafts) fails E | io.Error) {
  made = make_if_missing(path)
  {
    home = Home(io.Folder.open_to_edit(path), path)
    io.sync_parent(path)  // Whoever made the folder may have been killed.
    replace_in(home, input, draw)
  } catch failure {
    if made is some(folder) {
      remove_if_same(path, folder) catch _ {}
    }

    fail failure
  }
}

// Returns the folder if it made it.
fn make_if_missing(path: Path) -> io.Stat? {
  if io.stat(path) is not none { return none }
  file_details.make_folder(path, 0o777, durable: false) catch io.Error { reason: :exists, .. } {
    return none
  }

  io.stat(path)
}

fn remove_if_same(path: Path, folder: io.Stat) {
  if io.stat(path) is some(now) and now.is_same_file(folder) { _ = io.remove_folder_if_empty(path) }
}

// This is given no path, since a path may lead to another folder by the time that it's used.
fn replace_in<E>(home: Home, input: io.Stat?, draw: fn(Drafts) fails E | io.Error) {
  // No old slice is touched until all the new are on the disk, or deleted until they're in place.
  claim before swap_in(_, _) { fill returned _ }
  claim before swap_in(_, old_names) { old_names.all(name => output_slices.is_drawn_name(name)) }
  claim before io.Folder.remove_tree(_, name, _) {
    name == drafts_name or (name == put_aside_name and swap_in returned _)
  }

  folder = home.folder
  _lock = folder.lock()

  // The command line was checked for this, but its path may have led to another folder then.
  if input is some(file) and would_remove(home, file) { fail folder.error("", :changed) }
  {
    folder.remove_tree(drafts_name, durable: false)  // A run that was killed may have left some.
    drafts = Drafts { waiting: make_subfolder(folder, drafts_name), folder }
    fill(drafts, draw)
    old_names = old_slices(home).map(slice => slice.name)

    // Stopping now would leave part of a set, so the run finishes even if it's asked to stop.
    sockets.ignore_signals([:int, :term, :hup, :quit, :xcpu], () => {
      swap_in(drafts, old_names)
      tidy_up(folder)
    })
  } catch failure {
    // Any old slices that couldn't be put back are kept.
    folder.remove_tree(drafts_name, durable: false) catch _ {}
    _ = folder.remove_folder_if_empty(put_aside_name) catch _ {}
    fail failure
  }
}

// It's too late to leave the folder as it was, so this can't fail the run.
fn tidy_up(folder: io.Folder) {
  for name in [drafts_name, put_aside_name] {
    folder.remove_tree(name) catch e {
      io.print_error("comicfill: the slices are drawn, but couldn't tidy up {e.unquoted()}")
    }
  }
}

fn fill<E>(drafts: Drafts, draw: fn(Drafts) fails E | io.Error) {
  claim if succeeds { io.Folder.sync_tree returned _ }

  draw(drafts)
  drafts.waiting.sync_tree()
}

fn make_subfolder(folder: io.Folder, name: Str) -> io.Folder {
  folder.make_folders(name, durable: false)
  folder.subfolder(name)
}

// All the old slices leave before a new one arrives, so not even a kill can mix two revisions. The
// top slice is the first to leave and the last to arrive, so part of a set doesn't look whole.
fn swap_in(drafts: Drafts, old_names: [Text]) {
  (folder, new_names) = (drafts.folder, drafts.waiting.list_names())
  put_aside = make_subfolder(folder, put_aside_name)
  {
    for name in old_names { folder.rename(name, name, durable: false, into: put_aside) }
    put_aside.sync()  // Without this, a power cut can bring an old slice back.
    folder.sync()
    for name in reverse new_names {
      drafts.waiting.rename_new(name, name, durable: false, into: folder)
    }

    folder.sync()
  } catch failure {
    // A rename that fails may still have happened, so this looks at where each slice is.
    for name in new_names {
      if not drafts.waiting.exists(name) { folder.remove(name, durable: false) }
    }

    folder.sync() catch _ {}
    for name in reverse old_names {
      if not folder.exists(name) {
        put_aside.rename_new(name, name, durable: false, into: folder)
      }
    }

    folder.sync()
    fail failure
  }
}

// For a link, `file` is what it leads to, if that's in the folder.
data OldSlice { name: Text, file: io.Stat }

fn old_slices(home: Home) -> List<OldSlice> {
  claim if succeeds {
    every slice in result { output_slices.is_drawn_name(slice.name) }
  }

  home.folder.list_names().filter(name => output_slices.is_drawn_name(name)).filter_map(name => {
    file = try followed(home, name)
    if file.kind is :file | :link { OldSlice { name, file } } else { none }
  })
}

// Returns none for a link that's broken or leads back to itself. One that leads out of the folder
// can't be followed, but would be uploaded with the rest, so it stands for itself.
fn followed(home: Home, name: Str) -> io.Stat? {
  entry = try home.folder.stat(name)
  if entry.kind is not :link { return entry }
  end = home.follow(name) catch e {
    match e.reason {
      :denied => End.outside
      :invalid => End.nowhere
      else => fail e
    }
  }

  match end {
    :inside(file) => file
    :nowhere => none
    :outside => entry
  }
}

// Whether replacing the folder's slices would remove this file.
pub fn would_remove(home: Home, file: io.Stat) -> Bool {
  old_slices(home).any(slice => slice.file.is_same_file(file))
    or [drafts_name, put_aside_name].any(name => {
      left = home.folder.walk(name, _ => true) catch io.Error { reason: :missing, .. } { [] }
      left.any(entry => entry.stat.is_same_file(file))
    })
}
