import system { FakeDisk }

with Fs, Disk, FileInfo, FileControl = FakeDisk.new(), Signals = sockets.FakeSignals.new()

data Damaged {}

const new_names: List<Text> = ["001.png", "002.png", "003.png"]
const others = ["001.PNG", "002.pgm", "cover.png", "9.png/1.png", ".1.png"]

// These slices are drawn from no file.
const no_input: io.Stat? = none

fn draw_new(drafts: Drafts) {
  for name in new_names { drafts.create(name).add("new") }
}

fn fill_folder() {
  io.make_folders("up/9.png")
  for name in ["0001.ppm", "001.png", "003.png", "004.png"] { io.save("up/{name}", "old") }
  for name in others { io.Folder.open_to_edit("up").save(name, "mine") }
}

fn up() -> Home { Home(io.Folder.open_to_read("up"), "up") }

// Every file and folder, with what's in each file.
fn everything() -> Map<Text, List<u8>> {
  Map.of(io.walk(".", _ => true), entry => (entry.name, Fs.files.get(entry.name) else []))
}

test "the new slices replace the old, and all else is left alone" {
  fill_folder()
  var expected = everything()
  expected.retain((_, contents) => contents != "old".bytes)
  for name in new_names { expected["up/{name}"] = copy "new".bytes }
  replace("up", no_input, draw_new)
  expect everything() == expected
}

test "a missing folder is made, but not its parent" {
  expect replace("no/up", no_input, draw_new) fails io.Error { reason: :missing, .. }
  expect everything().is_empty()
  replace("up", no_input, draw_new)
  expect io.list_names("up") == new_names
}

test "nothing changes if the drawing fails" {
  if each(true, false) { fill_folder() }
  before = everything()
  expect replace("up", no_input, drafts => {
    draw_new(drafts)
    fail Damaged {}
  }) fails Damaged {}

  expect everything() == before
}

test "the old slices are put back if something else has a new one's name" {
  fill_folder()
  match each(0..3) {
    0 => io.make_folders("up/002.png")
    1 => file_details.make_pipe("up/002.png", 0o600)
    else => file_details.make_symlink("nowhere", "up/002.png")
  }

  before = everything()
  expect replace("up", no_input, draw_new) fails io.Error { reason: :exists, .. }
  expect everything() == before
}

test "whichever change the disk fails, a run that fails leaves everything as it was" {
  if each(true, false) { fill_folder() }
  (before, start, failing) = (everything(), Fs.changes_tried, each(0..50))
  Fs.failing_changes = [failing]
  replace("up", no_input, draw_new) catch _ {
    expect everything() == before
    return
  }

  expect old_slices(up()).map(slice => slice.name) == new_names
  expect new_names.all(name => io.read_text("up/{name}") == "new")
  expect Fs.changes_tried - start <= 50  // So every change has had its turn to fail.
}

test "nothing changes if the file that's drawn from is an old slice" {
  fill_folder()
  before = everything()
  expect replace("up", io.stat("up/004.png"), draw_new) fails io.Error { reason: :changed, .. }
  expect everything() == before
}

test "a new slice keeps the permissions of the one that it replaces" {
  fill_folder()
  file_details.chmod("up/003.png", 0o600)
  replace("up", no_input, draw_new)
  expect new_names.map(name => file_details.metadata("up/{name}", false)?.mode else 0)
    == [0o644, 0o644, 0o600]
}

test "a link that's an old slice is removed, and not what it leads to" {
  fill_folder()
  io.save("outside", "mine")
  file_details.make_symlink("cover.png", "up/002.png")
  file_details.make_symlink("../outside", "up/5.png")
  replace("up", no_input, draw_new)
  expect io.read_text("up/002.png") == "new"
  expect not io.exists("up/5.png")
  expect io.read_text("up/cover.png") == "mine" and io.read_text("outside") == "mine"
}

test "a link that's broken, or leads to a folder, is left alone" {
  fill_folder()
  target: Path = match each(0..5) {
    0 => "9.png"
    1 => "."
    2 => "nowhere"
    3 => "cover.png/below"
    else => "6.png"
  }

  file_details.make_symlink(target, "up/6.png")
  replace("up", no_input, draw_new)
  expect io.exists("up/6.png")
}

test "just the files that are said to be removed are" {
  fill_folder()
  for name in [drafts_name, put_aside_name] {
    io.make_folders("up/{name}")
    io.save("up/{name}/007.png", "left by a run that was killed")
  }

  files = io.walk(".", _ => true).filter(entry => entry.stat.kind is :file)
  kept = files.filter(entry => not would_remove(up(), entry.stat)).map(entry => entry.name)
  replace("up", no_input, _ => {})
  expect Set.of(kept) == Set.of(Fs.files.keys()) and kept.size == others.size
}

test "if a link to the folder is moved during a run, the folder gets just the new slices" {
  fill_folder()
  io.make_folders("other")
  for name in ["001.png", "003.png", "9.png"] { io.save("other/{name}", "old") }
  file_details.make_symlink("up", "latest")
  replace("latest", no_input, drafts => {
    draw_new(drafts)
    io.remove("latest")
    file_details.make_symlink("other", "latest")
  })

  expect io.list_names("up").filter(name => output_slices.is_drawn_name(name))
    == new_names + ["9.png"]
  expect io.read_text("up/9.png/1.png") == "mine" and io.read_text("other/9.png") == "old"
}

test "a folder that's renamed during a run gets just the new slices" {
  fill_folder()
  replace("up", no_input, drafts => {
    drafts.create("001.ppm").add("new")
    io.rename("up", "sent")
    io.make_folders("up")
  })

  expect io.list_names("sent").filter(name => output_slices.is_drawn_name(name)).join(" ")
    == "001.ppm 9.png"
  expect io.list_names("up").is_empty()
}

test "a run that fails removes the folder that it made, and no other of that name" {
  expect replace("up", no_input, _ => {
    io.rename("up", "sent")
    io.make_folders("up")
    fail Damaged {}
  }) fails Damaged {}

  expect io.exists("up")
}
