// How a page's colors are stored, as `info` and the region map show it.
import server/scenarios { CommandResult, run_command, write_file }
import ../container
import ../main { contents, pam, pgm, ppm, printed, with_layers }
import ../raster

// Four bands of 16 rows, with no ink: a flat, a gradient, a glow, and paper with one black dot.
fn banded_level(x: Int, y: Int) -> u8 {
  match y / 16 {
    0 => 10
    1 => u8(60 + 2 * x)
    2 => u8(140 + (9 * ((x - 16) * (x - 16) + (y - 40) * (y - 40))).isqrt())
    else => if (x, y) == (3, 60) { 0 } else { 255 }
  }
}

test "info and the region map show each kind of fill" with scenarios {
  with_layers(() => {
    write_file("colors", pgm(32, List.filled_by(32 * 64, i => banded_level(i % 32, i / 32))))
    write_file("ink", pam(32, 2, List.filled(2 * 32 * 64, u8(0))))
    expect run_command("encode colors ink -o coded") == CommandResult {}
    lines = run_command("info coded").stdout
    expect lines.starts_with("""
      size: 32x64
      tolerance: 2
      strips: 1
      flat fills: 1
      straight gradients: 1
      round glows: 1
      borders: 3
      border steps: 3
      patches: 1
      """)
    sizes = lines.lines()[9..].filter_map(line => (try line.cut_last(' ').1).to_int())
    expect sizes.sum() == contents("coded").size - container.header_size - container.frame_head_size

    expect run_command("decode coded -o map --layer regions") == CommandResult {}
    map = raster.to_rgb(contents("map").last_items(3 * 32 * 64), :rgb)
    expect [0, 16, 32, 48, 60].map(y => map[32 * y + 3])
      == [[182, 182, 182], [85, 124, 182], [165, 135, 59], [255, 255, 255], [220, 30, 90]]
  })
}

// What `info` says of an 800x256 page in two grays, with clear ink.
fn info_on_pattern(is_checked: Bool, other_gray: u8) -> Text {
  write_file("colors", pam(800, 1, List.filled_by(800 * 256, at => {
    band = at % 800 / 8 + if is_checked { at / 800 / 8 } else { 0 }
    if band % 2 == 0 { 200 } else { other_gray }
  })))

  write_file("ink", pam(800, 2, List.filled(2 * 800 * 256, u8(0))))
  expect run_command("encode colors ink -o coded") == CommandResult {}
  run_command("info coded").stdout
}

test "stripes and checks of close colors are flat fills" with scenarios {
  with_layers(() => {
    is_checked = each(false, true)
    summary = info_on_pattern(is_checked, 216)
    expect summary == info_on_pattern(is_checked, 217)
    expect summary.contains("patches: 0\ncolor bytes: {if is_checked { 924 } else { 49 }}\n")
  })
}

// A page of 32 by 16 pixels, with upright stripes in two close grays.
fn write_stripes() {
  write_file("stripes.pgm", pgm(32, "AAAAAAAAQQQQQQQQ".repeat(32)))
  write_file("clear.pam", pam(32, 2, "\0\0".repeat(512)))
}

test "a small page of stripes has no patches" with scenarios {
  with_layers(() => {
    write_stripes()
    expect run_command("encode stripes.pgm clear.pam -o a.cmf") == CommandResult {}
    expect run_command("info a.cmf").stdout
      == "size: 32x16\ntolerance: 2\nstrips: 1\nflat fills: 2\nstraight gradients: 0\n"
        + "round glows: 0\nborders: 4\nborder steps: 4\npatches: 0\ncolor bytes: 18\nink bytes: 4\n"
  })
}

test "stripes come back under a veil of ink" with scenarios {
  with_layers(() => {
    write_stripes()
    write_file("veil.pam", pam(32, 2, "0\u{7f}".repeat(512)))
    expect run_command("encode stripes.pgm veil.pam -t 0 -o b.cmf") == CommandResult {}
    expect run_command("decode b.cmf --from 15 -o -")
      == printed(ppm(32, ("9".repeat(24) + "A".repeat(24)).repeat(2)))
  })
}
