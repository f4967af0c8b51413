// Replacing a folder's slices while disks fail, signals arrive, folders move and other runs start.
import file_details
import sim
import unix { SignalKind }
import server/scenarios {
  CommandResult, check_concurrent, read_file_bytes, run_command, start_command, write_file,
}
import ../main { contents, encode_it, files_in, with_layers }

// A revision that's shorter and has another layer, so no slice of it is like one of the old.
const draw_old = "decode coded --slice-rows 2 --layer ink -o up"
const draw_new = "decode coded --slice-rows 3 -o up"

fn slices_in(folder: Str) -> Map<Text, List<u8>> {
  var slices = files_in(folder)
  slices.retain((name, _) => not name.starts_with(".comicfill-"))
  slices
}

fn is_part_of(part: Map<Text, List<u8>>, whole: Map<Text, List<u8>>) -> Bool {
  part.all((name, bytes) => whole.get(name) is some(same) and same == bytes)
}

test "whatever fails, two revisions' slices aren't mixed, and the next run finishes the job"
    with scenarios {
  with_layers(() => {
    expect run_command(encode_it) == CommandResult {}
    write_file("up/notes.txt", "mine")
    expect run_command(draw_new) == CommandResult {}
    new = files_in("up")
    expect run_command(draw_old) == CommandResult {}
    before = files_in("up")

    var run = CommandResult {}
    simulate(() => { run = run_command(draw_new) })
    left = slices_in("up")
    expect left.has("notes.txt") and (is_part_of(left, before) or is_part_of(left, new))
    if run.exit_code == 0 { expect left == new }
    if scenarios.current_failure() is some(:kill) and left.has("001.png") {
      expect left == before or left == new
    }

    // If the disk won't let them be put back, the old slices are still kept.
    if run.exit_code == 3 {
      all = files_in("up").values()
      expect before.all((_, bytes) => all.has(bytes))
    }

    expect run_command(draw_new) == CommandResult {}
    scenarios.power_loss()
    expect files_in("up") == new
  })
}

test "slices in a new folder survive a power cut once a run has succeeded" with scenarios {
  with_layers(() => {
    expect run_command(encode_it) == CommandResult {}
    expect run_command("decode coded --slice-rows 3 -o whole") == CommandResult {}
    simulate(() => { _ = run_command(draw_new) })
    expect run_command(draw_new) == CommandResult {}
    scenarios.power_loss()
    expect files_in("up") == files_in("whole")
  })
}

test "two runs that draw into one folder take turns" with scenarios {
  with_layers(() => {
    expect run_command(encode_it) == CommandResult {}
    if each(true, false) { write_file("up/004.png", "old") }
    check_concurrent(draw_old, draw_new)
  })
}

test "a folder that can't be written is left as it was" with scenarios {
  with_layers(() => {
    expect run_command(encode_it) == CommandResult {}
    expect run_command(draw_old) == CommandResult {}
    before = files_in("up")
    scenarios.main_host().edit_disk(disk => {
      if each(true, false) { disk.denied = ["up"] } else { disk.free_bytes = 100 }
    })

    expect run_command(draw_new).exit_code == 3
    expect files_in("up") == before
  })
}

fn rename(from: Path, to: Path) {
  scenarios.main_host().edit_disk(disk => {
    with Fs = edit disk { expect Fs.rename(:path(from), :path(to)) is :done }
  })
}

fn make_link(target: Path, at: Path) {
  scenarios.main_host().edit_disk(disk => {
    with Fs, Disk, FileInfo, FileControl = edit disk {
      file_details.make_symlink(target, at) catch e { panic("{e}") }
    }
  })
}

type Move = link_moved | renamed | renamed_and_remade | swapped

// Returns where ep1 and ep2 are afterwards.
fn Move.make(self) -> (Text, Text) {
  if self is :link_moved {
    rename("next", "latest")
    return ("ep1", "ep2")
  }

  rename("ep1", "sent")
  if self is :renamed_and_remade { rename("blank", "ep1") }
  if self is :swapped { rename("ep2", "ep1") }
  ("sent", if self is :swapped { "ep1" } else { "ep2" })
}

// No run that draws these few slices takes more.
const max_operations = 130

test "whenever the folder moves, one folder gets just the new slices, or nothing changes"
    with scenarios {
  set_time_limit(120s)
  with_layers(() => {
    (move, out, input) = each(
      (Move.link_moved, "latest", "coded"),
      (Move.link_moved, "latest", "ep2/7.png"),
      (Move.renamed, "ep1", "coded"),
      (Move.renamed_and_remade, "ep1", "coded"),
      (Move.swapped, "ep1", "coded"),
    )

    expect run_command(encode_it) == CommandResult {}
    expect run_command(draw_new) == CommandResult {}

    // Each episode has a folder where the other has a slice.
    for name in ["001.png", "003.png/mine", "004.png", "005.png"] { write_file("ep1/{name}", "a") }
    for name in ["001.png", "003.png", "004.png/mine"] { write_file("ep2/{name}", "b") }
    write_file("ep2/7.png", contents("coded"))
    make_link("ep1", "latest")
    make_link("ep2", "next")
    scenarios.main_host().edit_disk(disk => { disk.folders["blank"] = true })
    before = [files_in("ep1"), files_in("ep2"), Map()]

    operation = each(1..=max_operations)
    (run, places) = sim.pause_at_file_operation(
      operation,
      1m,
      () => run_command("decode {input} --slice-rows 3 -o {out}"),
      _ => move.make(),
    )

    if operation == max_operations { expect places is none }
    (first, second) = places else ("ep1", "ep2")
    third = if first == "ep1" or second == "ep1" { "blank" } else { "ep1" }
    after = [files_in(first), files_in(second), files_in(third)]
    changed = [0, 1, 2].filter(at => after[at] != before[at])
    if run.exit_code != 0 {
      expect changed.is_empty()
      expect run.exit_code == 3 or (run.exit_code, input) == (2, "ep2/7.png")
      expect places is not none
      return
    }

    expect changed.size == 1
    var expected = files_in("up")
    for name, bytes in before[changed[0]] {
      if name.ends_with("/mine") { expected[name] = bytes }
    }

    expect after[changed[0]] == expected
    expect read_file_bytes(input) is not none
  })
}

test "whenever a run is asked to stop, it stops with the old slices or succeeds with the new"
    with scenarios {
  set_time_limit(120s)
  with_layers(() => {
    stop = each(SignalKind.int, :term, :hup, :quit)
    expect run_command(encode_it) == CommandResult {}
    expect run_command(draw_new) == CommandResult {}
    new = files_in("up")
    expect run_command(draw_old) == CommandResult {}
    before = files_in("up")

    (operation, process) = (each(1..=max_operations), start_command(draw_new))
    (exit_code, was_drawing) = sim.pause_at_file_operation(
      operation,
      1m,
      () => process.wait_for_exit(2m),
      _ => {
        is_drawing = slices_in("up") == before and files_in("up/.comicfill-new") != new

        // Someone who sees no answer asks again.
        process.signal(stop)
        scenarios.wait(1s)
        process.signal(stop)
        is_drawing
      },
    )

    if operation == max_operations { expect was_drawing is none }
    if was_drawing == true or exit_code != 0 {
      expect exit_code == Int(stop.exit_code())
      expect slices_in("up") == before
    } else {
      expect files_in("up") == new
    }
  })
}
