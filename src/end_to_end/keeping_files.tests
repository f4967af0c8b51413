// No run overwrites its input, or leaves part of an output file.
import server/scenarios { CommandResult, check_all_or_nothing, check_concurrent, run_command }
import ../main { encode_it, encode_see_through, refusal, with_layers, write_mixed_slices }

test "an input is never overwritten" with scenarios {
  with_layers(() => {
    expect run_command(encode_it) == CommandResult {}
    command =
      each("encode colors ink -o ink", "encode colors ink -o ./colors", "decode coded -o coded")
    expect run_command(command) == refusal(2, "--out would overwrite an input")
  })
}

test "a slice is never overwritten" with scenarios {
  with_layers(() => {
    write_mixed_slices()
    out = each("cut/ep3-9.ppm", "./cut/ep3-011.pgm", "lines/1.pam", "cut")
    expect run_command("encode cut lines -o {out}") == refusal(2, "--out would overwrite an input")
  })
}

// Every file with its bytes, and every folder.
fn whole_disk() -> (Map<Text, List<u8>>, List<Text>) {
  var files = Map<Text, List<u8>>(), folders = List<Text>()
  scenarios.main_host()
    .edit_disk(disk => { (files, folders) = (copy disk.files, disk.folders.keys()) })

  (files, folders)
}

test "a coded file in the working folder isn't removed as an old slice, and nothing changes"
    with scenarios {
  with_layers(() => {
    encode_see_through()
    before = whole_disk()
    expect before.0.has("7.pam")
    expect run_command("decode 7.pam --slice-rows 1 -o .")
      == refusal(2, "the slices in --out would overwrite an input")
    expect whole_disk() == before
  })
}

test "whatever fails, the output is the old file or the new one" with scenarios {
  with_layers(() => {
    expect run_command("encode colors ink -o coded -t 9") == CommandResult {}
    check_all_or_nothing(each(encode_it, "decode coded -o page", "decode coded -o page.png"))
  })
}

test "a reader sees the old episode or the new one while it's being replaced" with scenarios {
  with_layers(() => {
    expect run_command("encode colors ink -o coded -t 9") == CommandResult {}
    check_concurrent(encode_it, "decode coded -o page")
  })
}
