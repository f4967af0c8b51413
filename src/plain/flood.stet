// Finds the connected pixels that a fill passes for, a span at a time.
import ./borders { Span }
import ../fill { Fill }
import ../pixel
import ./target { Target }

// A flood jumps over this many closed pixels, so that a line doesn't cut a region in two.
const max_hop = 12

// The mark of a pixel that needs no region, because any color will do or it's been dealt with.
const closed: u32 = 0xffff_ffff

// Each flood marks its pixels with a higher number than the last, so that nothing has to be
// cleared.
pub type Flooder { targets: [Target], width: Int, rows: Int, marks: List<u32>, floods: u32 = 0 }

pub fn Flooder.new(targets: [Target], width: Int) -> Flooder {
  marks = targets.map(target => if target.window == pixel.any_color { closed } else { 0 })
  Flooder { targets, width, rows: targets.size / width, marks }
}

// The open pixels of a rectangle.
pub fn Flooder.open_spans(self, left: Int, top: Int, right: Int, bottom: Int) -> List<Span> {
  var spans = List<Span>()
  for y in top..bottom {
    marks = @marks[y * @width..]
    var x = left
    while x < right {
      start = x
      while x < right and marks[x] != closed { x += 1 }
      if x > start {
        spans.push(Span { y: u16(y), left: u16(start), right: u16(x) })
      } else {
        x += 1
      }
    }
  }

  spans
}

pub fn Flooder.close(edit self, span: Span) {
  @marks[span.start(@width)..span.end(@width)].fill(closed)
}

// Pixels to look at, which were reached by going up (-1) or down (1) over `hops` closed rows.
data Probe { y: Int, left: Int, right: Int, heading: Int, hops: Int }

// Returns the open pixels that admit the fill, and can be reached through such pixels from
// `starts`.
pub fn Flooder.flood(edit self, fill: Fill, starts: [Span]) -> List<Span> {
  // Each kind of fill gets its own copy of the inner loops.
  match fill {
    :flat(color) => @flood_with(starts, (_, _) => color)
    :graded(shape, ramp) => @flood_with(starts, (x, y) => ramp.color_at(shape.position(x, y)))
  }
}

inline fn Flooder.flood_with(
  edit self,
  starts: [Span],
  color_at: fn(u16, u16) -> pixel.Rgb,
) -> List<Span> {
  @floods += 1
  (stamp, width) = (@floods, @width)
  var found = List<Span>()
  var probes = starts.map(span => Probe {
    y: span.y,
    left: span.left,
    right: span.right,
    heading: 1,
    hops: max_hop,
  })

  while probes.pop() is some(probe) {
    if probe.y < 0 or probe.y >= @rows { continue }
    y = u16(probe.y)
    targets = @targets[y * width..(y + 1) * width]
    edit marks = @marks[y * width..(y + 1) * width]
    var x = probe.left
    while x < probe.right {
      var left = x
      if marks[x] == closed {
        while x < probe.right and marks[x] == closed { x += 1 }
        if probe.hops < max_hop {
          probes.push(Probe { ..probe, y: y + probe.heading, left, right: x, hops: probe.hops + 1 })
        }

        continue
      }

      while x < width and marks[x] < stamp and targets[x].window.admits(color_at(u16(x), y)) {
        x += 1
      }

      if x == left {
        x += 1
        continue
      }

      while left > 0
          and marks[left - 1] < stamp
          and targets[left - 1].window.admits(color_at(u16(left - 1), y)) {
        left -= 1
      }

      marks[left..x].fill(stamp)
      span = Span { y, left: u16(left), right: u16(x) }
      found.push(span)
      probe_around(edit probes, span, marks)
    }
  }

  found
}

fn probe_around(edit probes: List<Probe>, span: Span, marks: [u32]) {
  (y, left, right) = (Int(span.y), Int(span.left), Int(span.right))
  for heading in [-1, 1] {
    probes.push(Probe { y: y + heading, left, right, heading, hops: 0 })

    var x = if heading < 0 { left - 1 } else { right }, hops = 0
    while hops < max_hop and marks.get(x) == closed {
      x += heading
      hops += 1
    }

    if hops > 0 and 0 <= x < marks.size {
      probes.push(Probe { y, left: x, right: x + 1, heading, hops: max_hop })
    }
  }
}
