// What the encoder aims for. It's given only this, and never the artist's color layer, which is how
// colors under solid ink are kept out of every choice that it makes.
import ../pixel { Rgb, Rgba, Window }

pub data Target {
  color: Rgb,
  window: Window,
  clarity: u8,  // how much of the color shows, from 0 to 255
}

pub const hidden = Target { color: [0, 0, 0], window: pixel.any_color, clarity: 0 }

inline fn Target.of(color: Rgb, ink: Rgba, tolerance: u8) -> Target {
  if ink.alpha == pixel.solid { return hidden }
  Target { color, window: Window.of(color, ink, tolerance), clarity: 255 - ink.alpha }
}

pub fn targets(colors: [Rgb], ink: [Rgba], tolerance: u8) -> List<Target> {
  require colors.size == ink.size
  claim result.size == ink.size
  claim every at in 0..ink.size { result[at] == Target.of(colors[at], ink[at], tolerance) }

  List.filled_by(ink.size, at => Target.of(colors[at], ink[at], tolerance))
}

pub spec fn differ_only_under_solid_ink(first: [Rgb], second: [Rgb], ink: [Rgba]) -> Bool {
  first.size == ink.size
    and second.size == ink.size
    and every at in 0..ink.size { ink[at].alpha == 255 or first[at] == second[at] }
}

pub proof fn hidden_colors_leave_no_trace(first: [Rgb], second: [Rgb], ink: [Rgba], tolerance: u8) {
  require differ_only_under_solid_ink(first, second, ink)

  claim targets(first, ink, tolerance) == targets(second, ink, tolerance)
}
