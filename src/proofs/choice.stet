// The lemmas that the proofs in choice.stet use.
part of choice

proof fn another_block(
  targets: Targets,
  brush: Brush,
  fill: Fill,
  span: Span,
  block: u16,
  refused: u64,
) {
  require brush.paints(fill), block < 1024
  require every k in 0..lanes {
    has_bit(refused, k)
      == (span.left <= block * lanes + k < span.right
        and not targets.window_at(block, span.y, k)
          .admits(brush.color_at(block * lanes + k, span.y)))
  }

  claim passes_up_to(targets, fill, span, (block + 1) * lanes)
    == (passes_up_to(targets, fill, span, block * lanes) and refused == 0)

  prove every x in max(span.left, block * lanes)..min((block + 1) * lanes, span.right) {
    has_bit(refused, x - block * lanes) != targets.allows(fill.color_at(u16(x), span.y), x, span.y)
  } by {
    a_brush_has_its_fills_colors(brush, fill, u16(x), span.y)
  }
}
