// Decodes an episode into a picture or its slices, a few strips at a time.
import io
import ./coded_file { Episode }
import ./failures { BadInput }
import ./output { Output }
import ./pipeline
import ./raster
import ./report
import ./strip { Coded, Format, Rows, View }

pub table Layer | layout: raster.Layout {
  page          | :rgb
  colors        | :rgb
  ink           | :rgb_alpha
  regions       | :rgb
}

// What's drawn of an episode: a layer's rows from `top` up to but not including `bottom`.
pub data Excerpt { layer: Layer, top: Int, bottom: Int }

pub fn Excerpt.picture(self, episode: Episode) -> raster.Header {
  raster.Header { width: episode.header.width, height: @bottom - @top, layout: @layer.layout }
}

// The strips from `number` up to but not including `end` have yet to be read. `top` is the first
// row that's drawn.
type Scroll { episode: Episode, top: Int, number: Int, end: Int, reaches_bottom: Bool }

Scroll is pipeline.Strips {
  fn next(edit self) -> (Int, Coded)? fails BadInput | io.Error {
    if @number == @end {
      if @reaches_bottom { @episode.finish() }
      return none
    }

    @number += 1
    (@number - 1, @episode.read_strip(@number - 1))
  }

  fn next_row(self) -> Int { max(@number * @episode.header.strip_rows - @top, 0) }

  fn is_ready(self) -> Bool { @episode.is_ready() }
}

locked port Desk = pipeline.Desk<Scroll, (Int, Coded)>

// The strips above the excerpt are skipped without being decoded, and those below it needn't have
// arrived yet.
pub fn write(take episode: Episode, excerpt: Excerpt, output: Output) {
  require 0 <= excerpt.top < excerpt.bottom <= episode.header.height

  Excerpt { layer, top, bottom } = excerpt
  (header, name) = (episode.header, copy episode.name())
  row_size = header.width * layer.layout.channels
  scroll = Scroll {
    episode,
    top,
    number: top / header.strip_rows,
    end: bottom.ceil_div(header.strip_rows),
    reaches_bottom: bottom == header.height,
  }

  plan = pipeline.Plan { header, jobs_per_core: 2 }
  with Desk = pipeline.Desk<Scroll, (Int, Coded)>.new(scroll) {
    pipeline.write(Desk, plan, output, (), (take strip_read, edit _, edit bytes) => {
      (number, coded) = strip_read
      format = header.format_of(number)
      view = view_of(number * header.strip_rows, format.rows, top, bottom)
      bytes.reserve(format.rows * row_size)
      draw(edit bytes, coded, format, layer, view) catch _ { fail coded_file.damaged(name, number) }
    })
  }
}

// Which of a strip's rows are among the episode's from `top` up to `bottom`.
fn view_of(strip_top: Int, rows: Rows, top: Int, bottom: Int) -> View {
  claim every y: u16 {
    (result.top <= y < result.bottom) == (y < rows and top <= strip_top + y < bottom)
  }

  View { top: u16(max(top - strip_top, 0)), bottom: u16(min(bottom - strip_top, rows)) }
}

fn draw(edit out: List<u8>, coded: Coded, format: Format, layer: Layer, view: View) {
  require view.bottom <= format.rows

  // No bytes can crash the decoder, or keep it busy forever.
  claim never panics
  claim terminates

  match layer {
    :page => strip.add_page(edit out, coded, format, view)
    :colors => strip.add_colors(edit out, coded.colors, format, view)
    :ink => strip.add_ink(edit out, coded.ink, format, view)
    :regions => {
      map = report.region_map(strip.decode_colors(coded.colors, format), format)
      out.extend(raster.from_rgb(map[view.top * format.width..view.bottom * format.width]))
    }
  }
}
