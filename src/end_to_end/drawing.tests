// Drawing any rows of any layer as one picture, in either format.
import server/scenarios { CommandResult, run_command, write_file }
import ../container
import ../decoding { Layer }
import ../main {
  contents, encode_it, encode_see_through, encode_tall, page_pixels, ppm, refusal, with_layers,
}
import ../netpbm
import ../png/chunks
import ../png/reading as png
import ../raster

fn expect_rows(file: Str, top: Int, rows: Int) {
  expect run_command("decode {file} -o view --from {top} --rows {rows}") == CommandResult {}
  bottom = min(top + rows, 5)
  expect contents("view") == ppm(2, page_pixels()[6 * top..6 * bottom])
}

test "any rows can be drawn by themselves" with scenarios {
  with_layers(() => {
    expect run_command(encode_it) == CommandResult {}
    for top in 0..5 {
      for rows in 1..=6 { expect_rows("coded", top, rows) }
    }

    expect run_command("decode coded -o view --from 5")
      == refusal(2, "--from is past the last row, which is 4")
    expect run_command("decode coded -o view --rows 0").exit_code == 2
  })
}

test "nothing is printed if the first row is past the last" with scenarios {
  with_layers(() => {
    encode_see_through()
    expect run_command("decode 7.pam --from 3 -o -")
      == refusal(2, "--from is past the last row, which is 2")
  })
}

test "some rows of any layer are those rows of the whole" with scenarios {
  with_layers(() => {
    layer = each(Layer.all)
    draw_it = "decode coded --layer {layer.name}"
    row_size = 2 * layer.layout.channels
    expect run_command(encode_it) == CommandResult {}
    expect run_command("{draw_it} -o all") == CommandResult {}
    all = copy contents("all").last_items(5 * row_size)
    for top in 0..5 {
      for rows in 1..=5 - top {
        expect run_command("{draw_it} -o view --from {top} --rows {rows}") == CommandResult {}
        head = netpbm.head(raster.Header { width: 2, height: rows, layout: layer.layout })
        expect contents("view") == concat([head, all[top * row_size..][..rows * row_size]])
      }
    }
  })
}

test "a strip can be drawn when the one above is damaged, and the one below hasn't arrived"
    with scenarios {
  with_layers(() => {
    expect run_command(encode_it) == CommandResult {}
    var coded = contents("coded")
    coded[container.header_size + container.frame_head_size] ^= 1
    write_file("partial", coded[..coded.size - 1])
    expect_rows("partial", 2, 2)
    expect run_command("decode partial -o view --from 1 --rows 2")
      == refusal(1, "partial: strip 0 is damaged")
    expect run_command("decode partial -o view --from 3 --rows 2")
      == refusal(1, "partial: strip 2 is cut short")
  })
}

test "the format is the one that's asked for, or else the one in the name" with scenarios {
  with_layers(() => {
    (name, option, is_png) = each(
      ("a.png", "", true),
      ("a.PnG", "", true),
      ("a.ppm", "--format png", true),
      ("a.png", "--format netpbm", false),
      ("a.png.ppm", "", false),
      ("png", "", false),
    )

    expect run_command(encode_it) == CommandResult {}
    expect run_command("decode coded -o {name} {option}") == CommandResult {}
    expect png.is_png(contents(name)) == is_png
    expect run_command("decode coded -o {name} --format gif").exit_code == 2
  })
}

fn expect_png_like_netpbm(options: Str) {
  expect run_command("decode coded {options} -o view.png") == CommandResult {}
  expect run_command("decode coded {options} -o view.pam") == CommandResult {}
  (header, pixels) = png.pixels_in(contents("view.png"))
  expect concat([netpbm.head(header), pixels]) == contents("view.pam")
}

test "a PNG of any rows of any layer has the pixels that Netpbm does" with scenarios {
  with_layers(() => {
    layer = each(Layer.all)
    expect run_command(encode_it) == CommandResult {}
    for top in 0..5 {
      for rows in 1..=5 - top {
        expect_png_like_netpbm("--layer {layer.name} --from {top} --rows {rows}")
      }
    }
  })
}

test "bands of a PNG that are compressed at the same time come out in order" with scenarios {
  with_layers(() => {
    encode_tall()
    expect_png_like_netpbm(each("", "--from 76", "--from 300 --rows 513"))
  })
}

test "more rows than a PNG can have are refused" with scenarios {
  with_layers(() => {
    header = container.Header { width: 1, height: 1 << 31, strip_rows: 1, tolerance: 0 }
    write_file("coded", header.bytes())
    expect run_command("decode coded -o page.png")
      == refusal(2, "a PNG can't have more than 2,147,483,647 rows, so use --rows")
    expect run_command("decode coded --rows {chunks.max_number} -o page.png")
      == refusal(1, "coded: strip 0 is cut short")
  })
}
