// What's encoded comes back.
import random
import server/scenarios { CommandResult, run_command, write_file }
import ../main {
  contents, encode_it, encode_see_through, encode_tall, ink_pam, levels_at, page_pixels, pam, ppm,
  printed, with_layers, write_mixed_slices,
}

test "an episode comes back as its page and its ink" with scenarios {
  with_layers(() => {
    expect run_command(encode_it) == CommandResult {}
    expect run_command("decode coded -o page") == CommandResult {}
    expect contents("page") == ppm(2, page_pixels())
    expect run_command("decode - -o lines --layer ink", input: contents("coded"))
      == CommandResult {}
    expect contents("lines") == contents("ink")

    // The colors alone are good enough to make the same page again.
    expect run_command("decode coded -o flats --layer colors") == CommandResult {}
    expect run_command("encode flats ink -o again -t 0") == CommandResult {}
    expect run_command("decode again -o second") == CommandResult {}
    expect contents("second") == contents("page")
  })
}

fn laid_over(under: u8, over: u8, alpha: u8) -> u8 {
  level = (F64(over) * F64(alpha) + F64(under) * (255.0 - F64(alpha))) / 255.0
  u8(level.round().to_int() else panic("a level is finite"))
}

// Writes 2 by 5 pixels of noise, and returns their bytes.
fn write_noise(path: Str, channels: Int, edit rng: random.Rng) -> List<u8> {
  samples = List.filled_by(10 * channels, _ => u8(rng.below(256)))
  write_file(path, pam(2, channels, samples))
  samples
}

test "layers come back whatever channels they have" (seed: u64) with scenarios {
  with_layers(() => {
    var rng = random.new(seed), page = List<u8>(), lines = List<u8>()
    (color_channels, ink_channels) = (each(1..5), each(2, 4))
    colors = write_noise("colors", color_channels, edit rng)
    ink = write_noise("ink", ink_channels, edit rng)
    for at in 0..10 {
      (under, over) = (levels_at(colors, color_channels, at), levels_at(ink, ink_channels, at))
      for c in 0..3 {
        page.push(laid_over(laid_over(255, under[c], under[3]), over[c], over[3]))
      }

      lines.extend(over)
    }

    expect run_command(encode_it) == CommandResult {}
    expect run_command("decode coded -o page") == CommandResult {}
    expect contents("page") == ppm(2, page)
    expect run_command("decode coded -o lines --layer ink") == CommandResult {}
    expect contents("lines") == ink_pam(2, lines)
  })
}

test "colors with transparency come back on white paper, and gray ink as RGB" with scenarios {
  with_layers(() => {
    encode_see_through()
    expect run_command("decode 7.pam --from 1 --rows 9 -o -") == printed(ppm(2, `iiihhh\\\vvv`))
    expect run_command("decode 7.pam --layer ink --rows 1 -o -")
      == printed(ink_pam(2, [0, 0, 0, 127, 1, 1, 1, 127]))
  })
}

test "strips that are coded at the same time come out in order" with scenarios {
  with_layers(() => {
    encode_tall()
    expect run_command("decode coded -o page") == CommandResult {}
    expect contents("page") == contents("colors")
    expect run_command("decode - -o piped", input: contents("coded")) == CommandResult {}
    expect contents("piped") == contents("colors")
  })
}

test "a page and its ink that are drawn as PNG can be coded again" with scenarios {
  with_layers(() => {
    write_mixed_slices()
    for command in [
      "encode cut lines -t 0 --strip-rows 2 -o a.cmf",
      "decode a.cmf -o page.PNG",
      "decode a.cmf --layer ink --format png -o ink.out",
      "encode page.PNG ink.out -t 0 -o b.cmf",
    ] {
      expect run_command(command) == CommandResult {}
    }

    expect run_command("decode b.cmf --format netpbm -o -")
      == printed(ppm(2, "abcdefOOPjklmnopqrXXX;;;"))
    expect run_command("decode b.cmf --layer ink --from 1 -o -")
      == printed(ink_pam(2, "000@GHI\0JKL\0MNO\0PPP\0000\u{7f}"))
  })
}
