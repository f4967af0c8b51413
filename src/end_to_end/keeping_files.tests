// No run overwrites its input, or leaves part of an output file.
import server/scenarios { CommandResult, check_all_or_nothing, check_concurrent, run_command }
import ../main { encode_it, refusal, with_layers, write_mixed_slices }

test "an input is never overwritten" with scenarios {
  with_layers(() => {
    expect run_command(encode_it) == CommandResult {}
    command =
      each("encode colors ink -o ink", "encode colors ink -o ./colors", "decode coded -o coded")
    expect run_command(command) == refusal(2, "--out would overwrite an input")
  })
}

test "a slice is never overwritten" with scenarios {
  with_layers(() => {
    write_mixed_slices()
    out = each("cut/ep3-9.ppm", "./cut/ep3-011.pgm", "lines/1.pam", "cut")
    expect run_command("encode cut lines -o {out}") == refusal(2, "--out would overwrite an input")
  })
}

test "whatever fails, the output is the old file or the new one" with scenarios {
  with_layers(() => {
    expect run_command("encode colors ink -o coded -t 9") == CommandResult {}
    check_all_or_nothing(each(encode_it, "decode coded -o page", "decode coded -o page.png"))
  })
}

test "a reader sees the old episode or the new one while it's being replaced" with scenarios {
  with_layers(() => {
    expect run_command("encode colors ink -o coded -t 9") == CommandResult {}
    check_concurrent(encode_it, "decode coded -o page")
  })
}
