test "a header and a footer narrow the frame, and a toast between them doesn't" {
  viewport = Viewport(1000, 600, [Extent(550, 600), Extent(300, 340), Extent(-20, 60)])
  expect viewport.top() == 1060 and viewport.bottom() == 1550
  expect viewport.shown(Extent(1000, 1100)) == 40
  expect viewport.shown(Extent(1310, 1330)) == 0
  expect viewport.shown(Extent(0, 5000)) == 450
}

test "a window that's all covered shows nothing, and its frame is the whole window" {
  viewport = Viewport(0, 600, [Extent(0, 400), Extent(200, 900)])
  expect viewport.shown(Extent(0, 600)) == 0
  expect viewport.frame() == Extent(0, 600)
}

test "in a window that's all covered, a header may take up to half" {
  expect Viewport(0, 600, [Extent(-900, 300), Extent(0, 600)]).frame() == Extent(300, 600)
  expect Viewport(0, 600, [Extent(0, 301), Extent(0, 600)]).frame() == Extent(0, 600)
  expect Viewport(0, 600, [Extent(0, 300), Extent(300, 600)]).frame() == Extent(0, 600)
}

test "covers outlast a resize" {
  var viewport = Viewport(0, 100, [Extent(150, 200)])
  viewport.resize(200)
  expect viewport.shown(Extent(0, 200)) == 150
}

type Small = Int where -5 <= it <= 25

fn between(ends: (Small, Small)) -> Extent { Extent(min(ends.0, ends.1), max(ends.0, ends.1)) }

test "what's shown agrees with counting pixels" (
  scroll: Small,
  height: Small,
  cover_ends: List<(Small, Small)>,
  item_ends: (Small, Small),
) {
  covers = cover_ends.map(between)
  item = between(item_ends)
  var pixels = 0

  // At these heights, a header can only float one row down.
  has_floating_header =
    height >= 20 and covers.any(cover => cover.top == 1 and 1 <= cover.size() <= height / 2)

  for y in 0..height.abs() {
    is_covered =
      covers.any(cover => cover.top <= y < cover.bottom) or (y == 0 and has_floating_header)

    if item.top <= scroll + y < item.bottom and not is_covered { pixels += 1 }
  }

  expect Viewport(scroll, height.abs(), covers).shown(item) == pixels
}
