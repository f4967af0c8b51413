// Ink that would hide every color is refused.
import random
import server/scenarios { CommandResult, run_command, start_command, write_file }
import ../main { color_pixels, contents, encode_it, ink_pam, pam, pgm, refusal, with_layers }
import ../png/reading as png

test "gray ink with no transparency is refused, and the coded file is left alone" with scenarios {
  with_layers(() => {
    expect run_command(encode_it) == CommandResult {}
    good = contents("coded")
    write_file("gray.pgm", pgm(2, "abcdefghij"))
    expect run_command("encode gray.pgm gray.pgm -o coded")
      == refusal(1, "gray.pgm: the ink has no alpha channel, so it would hide every color")
    expect contents("coded") == good
  })
}

test "ink with no transparency is refused as a PNG too" with scenarios {
  with_layers(() => {
    var rng = random.new(1)
    write_file("ink", png.any_png(2, 3, color_pixels, edit rng))
    expect run_command("encode colors ink -o out")
      == refusal(1, "ink: the ink has no alpha channel, so it would hide every color")
  })
}

const hides_all = "the ink is solid everywhere, so it would hide every color"

test "ink that's solid everywhere is refused, though it has an alpha channel" with scenarios {
  with_layers(() => {
    expect run_command(encode_it) == CommandResult {}
    good = contents("coded")
    write_file("ink", ink_pam(2, List.filled(40, u8(255))))
    expect run_command(encode_it) == refusal(1, "ink: {hides_all}")
    expect contents("coded") == good
  })
}

// A PAM or a PNG, in gray or in color, whose pixels have these alphas.
fn any_ink(width: Int, cover: [u8], is_png: Bool, edit rng: random.Rng) -> List<u8> {
  channels = [2, 4][rng.below(2)]
  samples = List.filled_by(channels * cover.size, at => {
    if at % channels == channels - 1 { cover[at / channels] } else { u8(at / 999 % 6 * 51) }
  })

  if is_png {
    png.any_png(width, channels, samples, edit rng)
  } else {
    pam(width, channels, samples)
  }
}

// The wider pictures have strips that are large enough to be left in the file.
test "ink is refused just if no pixel shows a color, whatever its format or slicing" (seed: u64)
    with scenarios {
  with_layers(() => {
    var rng = random.new(seed)
    (width, height) = ([1, 2, 3, 3000][rng.below(4)], 1 + rng.below(12))
    var cover = List.filled(width * height, u8(255))
    shows_color = each(true, false)
    if shows_color {
      at = [0, width * height - 1, rng.below(width * height)][rng.below(3)]
      cover[at] = [u8(0), 254][rng.below(2)]
    }

    write_file("colors", pam(width, 1, List.filled(width * height, u8(9))))
    write_file("ink", any_ink(width, cover, is_png: false, edit rng))
    write_file("ink.png", any_ink(width, cover, is_png: true, edit rng))
    var number = 0
    for rows in cover.chunks(width * (1 + rng.below(height))) {
      number += 1
      write_file("lines/{number}.png", any_ink(width, rows, rng.below(2) == 0, edit rng))
    }

    for layer in ["ink", "ink.png", "lines", "-"] {
      name = if layer == "-" { "standard input" } else { layer }
      command = "encode colors {layer} --strip-rows {1 + rng.below(height)} -o -"
      process = start_command(command, piped_input: contents("ink"))
      process.close_input()
      expect (process.wait_for_exit(1m) else -1, process.stderr())
        == if shows_color { (0, "") } else { (1, "comicfill: {name}: {hides_all}\n") }
      expect (run_command("info -", input: process.stdout_bytes()).exit_code == 0) == shows_color
    }
  })
}
