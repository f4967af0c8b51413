// Draws a made-up panel of a webcomic, with the gutter above it.
import math { tau }
import random { Rng }

// `colors` has RGB rows, and `ink` has RGBA rows.
pub data Panel { rows: Int, colors: List<u8>, ink: List<u8> }

type Color = [F64; 3]
data Point { x: F64, y: F64 }

type Paint =
  | flat(Color)
  | straight(from: Point, to: Point, Blend)
  | glow(center: Point, radius: F64, is_soft: Bool, Blend)

data Blend { first: Color, last: Color, is_dithered: Bool }

// Nothing is drawn outside the frame, which is from `left` to `right` and from `top` down.
type Canvas {
  width: Int,
  left: Int,
  right: Int,
  top: Int,
  bottom: Int,
  colors: List<Color>,
  cover: List<F64>,
  rng: Rng,
}

// The panel's height, and the size of what's in it, are in proportion to its width.
pub fn draw(width: Int, seed: u64) -> Panel {
  var rng = random.new(seed)
  top = width / 10 + rng.below(width / 4)
  bottom = top + 2 * width / 3 + rng.below(width)
  margin = width / 40 + rng.below(width / 20)
  size = width * (bottom + 4)
  var canvas = Canvas {
    width,
    left: margin,
    right: width - margin,
    top,
    bottom,
    colors: List.filled(size, [255.0; 3]),
    cover: List.filled(size, 0.0),
    rng,
  }

  (left, right) = (F64(canvas.left), F64(canvas.right))
  frame = [(left, F64(top)), (right, F64(top)), (right, F64(bottom)), (left, F64(bottom))].map(
    ((x, y)) => Point { x, y }
  )
  backdrop = canvas.graded_paint()
  canvas.fill(frame, backdrop)
  for _ in 0..24 + canvas.rng.below(25) { canvas.add_shape() }
  match canvas.rng.below(15) {
    0 => canvas.airbrush()
    1 => canvas.grain()
    2 => canvas.halftone()
    else => {}
  }

  canvas.stroke(frame, 4.0)
  canvas.finish()
}

fn Canvas.between(edit self, low: F64, high: F64) -> F64 { low + (high - low) * @rng.float() }

fn Canvas.any_point(edit self) -> Point {
  Point { x: @between(F64(@left), F64(@right)), y: @between(F64(@top), F64(@bottom)) }
}

fn Canvas.any_color(edit self) -> Color {
  [@between(30.0, 255.0).floor(), @between(30.0, 255.0).floor(), @between(30.0, 255.0).floor()]
}

fn Canvas.graded_paint(edit self) -> Paint {
  blend = Blend { first: @any_color(), last: @any_color(), is_dithered: @rng.below(3) == 0 }
  if @rng.below(2) == 0 {
    return :glow(@any_point(), F64(@width) * @between(0.4, 1.2), @rng.below(2) == 0, blend)
  }

  lean = if @rng.below(2) == 0 { 0.0 } else { F64(@width) * @between(-1.0, 1.0) }
  middle = F64(@width) / 2.0
  from = Point { x: middle - lean / 2.0, y: F64(@top) }
  :straight(from, Point { x: middle + lean / 2.0, y: F64(@bottom) }, blend)
}

fn mix(first: Color, last: Color, share: F64) -> Color {
  var mixed = first
  for c, edit level in mixed { level += (last[c] - level) * share.clamp(0.0, 1.0) }
  mixed
}

fn lightened(color: Color, levels: F64) -> Color {
  [color[0] + levels, color[1] + levels, color[2] + levels]
}

fn Canvas.color_of(edit self, paint: Paint, x: F64, y: F64) -> Color {
  (share, blend) = match paint {
    :flat(color) => return color
    :straight(from, to, blend) => {
      (dx, dy) = (to.x - from.x, to.y - from.y)
      (((x - from.x) * dx + (y - from.y) * dy) / (dx * dx + dy * dy), blend)
    }
    :glow(center, radius, is_soft, blend) => {
      far = (x - center.x).hypot(y - center.y) / radius
      (if is_soft { 1.0 - (-3.0 * far * far).exp() } else { far }, blend)
    }
  }

  dither = if blend.is_dithered { @between(-1.0, 1.0) } else { 0.0 }
  lightened(mix(blend.first, blend.last, share), dither)
}

fn whole(number: F64) -> Int { number.round().to_int() else panic("a coordinate is finite") }

// Each row of the polygon that's inside the frame, as (y, left, right).
fn Canvas.spans(self, outline: [Point]) -> List<(Int, Int, Int)> {
  var spans = List<(Int, Int, Int)>()
  for y in @top..@bottom {
    var crossings = List<Int>()
    for index, from in outline {
      to = outline[(index + 1) % outline.size]
      if (from.y <= F64(y)) == (to.y <= F64(y)) { continue }
      x = from.x + (F64(y) - from.y) * (to.x - from.x) / (to.y - from.y)
      crossings.push(whole(x).clamp(@left, @right))
    }

    crossings.sort()
    for pair in crossings.chunks(2) { spans.push((y, pair[0], pair[1])) }
  }

  spans
}

// Covers the colors and the ink that are behind.
fn Canvas.fill(edit self, outline: [Point], paint: Paint) {
  for (y, left, right) in @spans(outline) {
    for x in left..right {
      color = @color_of(paint, F64(x), F64(y))
      @colors[y * @width + x] = color
      @cover[y * @width + x] = 0.0
    }
  }
}

fn Canvas.stroke(edit self, outline: [Point], thickness: F64) {
  for index, from in outline {
    to = outline[(index + 1) % outline.size]
    (dx, dy) = (to.x - from.x, to.y - from.y)
    for y in max(whole(min(from.y, to.y)) - 3, @top - 2)..min(
      whole(max(from.y, to.y)) + 4,
      @bottom + 3,
    ) {
      for x in max(whole(min(from.x, to.x)) - 3, @left - 2)..min(
        whole(max(from.x, to.x)) + 4,
        @right + 3,
      ) {
        (px, py) = (F64(x) - from.x, F64(y) - from.y)
        along = ((px * dx + py * dy) / (dx * dx + dy * dy)).clamp(0.0, 1.0)
        cover = thickness / 2.0 + 0.5 - (px - along * dx).hypot(py - along * dy)
        @cover[y * @width + x] = max(@cover[y * @width + x], min(cover, 1.0))
      }
    }
  }
}

// A bumpy oval, or a polygon with a few corners.
fn Canvas.outline(edit self, center: Point, radius: F64) -> List<Point> {
  corners = if @rng.below(4) == 0 { 3 + @rng.below(4) } else { 60 }
  (stretch, turn) = (@between(0.6, 1.4), @between(0.0, tau))
  (bumps, depth) = (F64(2 + @rng.below(6)), @between(0.0, 0.2))
  List.filled_by(corners, corner => {
    angle = tau * F64(corner) / F64(corners) + turn
    reach = radius * (1.0 + depth * (bumps * angle).sin())
    Point {
      x: center.x + reach * stretch * angle.cos(),
      y: center.y + reach / stretch * angle.sin(),
    }
  })
}

// An outlined shape. Half of the flat ones get a cel shadow, which has no outline.
fn Canvas.add_shape(edit self) {
  (center, radius) = (@any_point(), F64(@width) * (0.02 + 0.13 * @rng.float().powi(2)))
  outline = @outline(center, radius)
  paint: Paint = if @rng.below(10) == 0 { @graded_paint() } else { :flat(@any_color()) }
  @fill(outline, paint)
  if paint is :flat(color) and @rng.below(2) == 0 {
    shadow = @outline(Point { x: center.x + radius / 2.0, y: center.y + radius / 2.0 }, radius)
    for (y, left, right) in @spans(shadow) {
      for edit under in @colors[y * @width + left..y * @width + right] {
        if under == color { under = mix(color, [30.0, 20.0, 60.0], 0.3) }
      }
    }
  }

  @stroke(outline, @between(2.0, 5.0))
}

fn Canvas.airbrush(edit self) {
  for _ in 0..3 + @rng.below(4) {
    (center, radius, color) = (@any_point(), F64(@width) * @between(0.08, 0.25), @any_color())
    for y in @top..@bottom {
      for x in @left..@right {
        far = (F64(x) - center.x).hypot(F64(y) - center.y) / radius
        if far >= 1.0 { continue }
        share = 0.8 * (1.0 - far * far).powi(2) * @between(0.95, 1.05)
        @colors[y * @width + x] = mix(@colors[y * @width + x], color, share)
      }
    }
  }
}

fn Canvas.grain(edit self) {
  strength = @between(4.0, 12.0)
  for (y, left, right) in @spans(@outline(@any_point(), F64(@width) * 0.5)) {
    for x in left..right {
      noise = strength * (@rng.float() - @rng.float())
      @colors[y * @width + x] = lightened(@colors[y * @width + x], noise)
    }
  }
}

fn Canvas.halftone(edit self) {
  (pitch, dot) = (6 + @rng.below(7), @between(0.2, 0.35))
  for (y, left, right) in @spans(@outline(@any_point(), F64(@width) * 0.4)) {
    for x in left..right {
      far = F64((x + y / pitch % 2 * pitch / 2) % pitch - pitch / 2)
        .hypot(F64(y % pitch - pitch / 2))
      cover = (dot * F64(pitch) + 0.5 - far).clamp(0.0, 1.0)
      @colors[y * @width + x] = mix(@colors[y * @width + x], [40.0, 30.0, 70.0], 0.5 * cover)
    }
  }
}

// Paint programs differ in the color that they give a clear pixel, so the panels do too.
fn Canvas.finish(edit self) -> Panel {
  pen: [u8; 3] = [20, 16, 28]
  unused = if @rng.below(2) == 0 { pen } else { [0; 3] }
  var panel = Panel { rows: @colors.size / @width, colors: [], ink: [] }
  for at, color in @colors {
    for level in color { panel.colors.push(u8(whole(level).clamp(0, 255))) }
    alpha = u8(whole(255.0 * @cover[at]))
    panel.ink.extend(if alpha == 0 { unused } else { pen })
    panel.ink.push(alpha)
  }

  panel
}
