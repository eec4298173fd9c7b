test "the number of parts is rounded up, and is 1000 at most" {
  expect count_for(Extent(100, 900), 400) == 2
  expect count_for(Extent(100, 901), 400) == 3
  expect count_for(Extent(0, each(1000, 1001, 1 << 53)), 1) == 1000
  expect count_for(Extent(0, 5000), Int.max_value()) == 1
}

test "without a part height there's one part, and without a height there are none" {
  expect count_for(Extent(0, 5000), none) == 1
  expect count_for(Extent(7, 7), none) == 0 and count_for(Extent(7, 7), 400) == 0
}

test "each part's top is rounded down" {
  parts = Parts { whole: Extent(-500, 501), count: 3 }
  expect [0, 1, 2].map(index => parts.at(index))
    == [Extent(-500, -167), Extent(-167, 167), Extent(167, 501)]
}

test "the tallest item can be divided" {
  most = 1 << 53
  parts = Parts { whole: Extent(-most, most), count: 1000 }
  expect parts.at(500).top == 0 and parts.at(999).bottom == most
  expect parts.visible(Viewport(most - 800, 800, []), Exposure {}) == [999]
}

type Small = Int where 0 <= it <= 30

test "the visible parts are those found by trying every one" (
  top: Small,
  size: Small,
  count: Small,
  scroll: Small,
  height: Small,
  header: Small,
  exposure: Exposure,
) {
  parts = Parts { whole: Extent(top, top + size), count }
  viewport = Viewport(scroll, height, [Extent(0, header)])
  expect parts.visible(viewport, exposure) == List
    .filled_by(count, index => index)
    .filter(index => items.is_visible(parts.at(index), viewport, exposure))
}
