// Why each section gets a turn: the reading line goes from the top to the end in small steps, so
// when it first gets to a heading, it can't be far past it.
part of outline

spec fn Outline.line_at(self, scroll: Length, viewport: Viewport, line_percent: Percent) -> Int {
  @reading_line(viewport.scrolled_to(scroll), line_percent)
}

// Scrolls back up for as long as the line stays at or below this position.
spec fn Outline.arrival(
  self,
  position: Int,
  scroll: Length,
  viewport: Viewport,
  line_percent: Percent,
) -> Length {
  claim result <= scroll

  if scroll == 0 or @line_at(scroll - 1, viewport, line_percent) < position { return scroll }
  @arrival(position, scroll - 1, viewport, line_percent)
}

proof fn arrives(
  outline: Outline,
  position: Int,
  scroll: Length,
  viewport: Viewport,
  line_percent: Percent,
) {
  require viewport.frame().top <= position <= outline.line_at(scroll, viewport, line_percent)

  spec arrival = outline.arrival(position, scroll, viewport, line_percent)

  claim 0
    <= outline.line_at(arrival, viewport, line_percent) - position
    < outline.line_step(viewport)

  if scroll == 0 { return }
  line_moves_steadily(outline, scroll, viewport, line_percent)
  if outline.line_at(scroll - 1, viewport, line_percent) >= position {
    arrives(outline, position, scroll - 1, viewport, line_percent)
  }
}

proof fn line_moves_steadily(
  outline: Outline,
  scroll: Length,
  viewport: Viewport,
  line_percent: Percent,
) {
  require scroll > 0

  spec step = outline.line_at(scroll, viewport, line_percent)
    - outline.line_at(scroll - 1, viewport, line_percent)

  claim 1 <= step <= outline.line_step(viewport)

  slide = outline.line_end(viewport) - viewport.frame().top
  shares_are_even(slide, viewport.height, scroll, max(viewport.max_scroll(outline.length), 1))
}

proof fn shares_are_even(total: Int, limit: Int, count: Int, shares: Int) {
  require 0 <= total <= limit and count > 0 and shares > 0

  claim 0 <= total * count / shares - total * (count - 1) / shares <= limit.ceil_div(shares)
}
