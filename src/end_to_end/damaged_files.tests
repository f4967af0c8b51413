// A coded file that's damaged or made up is refused, and crashes nothing.
import random
import server/scenarios { CommandResult, read_file_bytes, run_command, write_file }
import ../container
import ../decoding { Layer }
import ../main { contents, encode_it, encode_tall, refusal, tall_rows, with_layers }
import ../strip

test "a file with any byte changed, missing or added is refused" with scenarios {
  with_layers(() => {
    expect run_command(encode_it) == CommandResult {}
    coded = contents("coded")
    for at in 0..coded.size {
      var changed = copy coded
      changed[at] ^= u8(1) << (at % 8)
      for bytes in [changed[..], coded[..at]] {
        write_file("bad", bytes)
        expect run_command("decode bad -o out").exit_code == 1
        expect run_command("info bad").exit_code == 1
      }
    }

    write_file("bad", concat([coded, "x"]))
    for command in ["decode bad -o out", "info bad"] {
      expect run_command(command) == refusal(1, "bad: there's more data after the last strip")
    }

    expect read_file_bytes("out") is none
  })
}

// Someone who means harm can work out the checksums, and choose the header too.
test "a made-up strip is drawn or refused, in every layer" (coded: strip.Coded, seed: u64)
    with scenarios {
  with_layers(() => {
    var rng = random.new(seed)
    header = container.Header {
      width: 1 + rng.below(200),
      height: 1 + rng.below(20),
      strip_rows: 20,
      tolerance: u8(rng.below(256)),
    }

    write_file("bad", header.bytes() + container.frame(header, 0, coded))
    for command in Layer.all.map(layer => "decode bad -o out --layer {layer.name}") + ["info bad"] {
      run = run_command(command)
      expect run == refusal(1, "bad: strip 0 is damaged") or (run.exit_code, run.stderr) == (0, "")
    }
  })
}

test "a frame's size can't be trusted in a pipe either" with scenarios {
  with_layers(() => {
    expect run_command(encode_it) == CommandResult {}
    var coded = contents("coded")
    coded[container.header_size..][..8].fill(255)
    expect run_command("decode - -o out", input: coded)
      == refusal(1, "standard input: strip 0 is cut short")
  })
}

test "of several bad strips, the first is the one that's reported" with scenarios {
  with_layers(() => {
    encode_tall()
    coded = contents("coded")
    header = container.parse_header(coded)
    var at = container.header_size, bad = copy coded[..at]
    for number in 0..tall_rows - 1 {
      frame = coded[at..at + container.frame_size(coded[at..])]
      empty = container.frame(header, u32(number), strip.Coded { colors: [], ink: [] })
      bad.extend(if number is 300 | 900 { empty[..] } else { frame })
      at += frame.size
    }

    write_file("bad", bad)
    expect run_command("decode bad -o out") == refusal(1, "bad: strip 300 is damaged")
    expect read_file_bytes("out") is none
  })
}
