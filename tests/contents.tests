import reading { Extent, Layout, Options, Section }
import ./helpers { at, manual, open }

test "the highlight follows scrolling, down to a short last section" {
  var tracker = open(manual())
  expect tracker.update(:tick, at(0s)).highlighted == "intro"
  place = tracker.update(:scrolled(1500), at(0s))
  expect place.highlighted == "install" and place.path == ["usage", "install"]
  expect tracker.update(:scrolled(2600), at(0s)).highlighted == "license"
}

test "the highlight follows covers, resizes and new layouts" {
  var tracker = open(manual())
  expect tracker.update(:scrolled(850), at(0s)).highlighted == "intro"
  expect tracker.update(:covered([Extent(0, 100)]), at(0s)).highlighted == "usage"
  expect tracker.update(:resized(200), at(0s)).highlighted == "intro"
  place = tracker.update(:laid_out(Layout(0), 0), at(0s))
  expect place.highlighted is none and place.path == []
}

test "only a section that exists has a scroll target" {
  expect open(manual()).scroll_target("usage") == 1000
  expect open(manual()).scroll_target("index") is none
}

test "the reading line is a quarter of the way down the window" {
  var tracker = open(manual())
  expect tracker.update(:scrolled(900), at(0s)).highlighted == "intro"
  expect tracker.update(:scrolled(901), at(0s)).highlighted == "usage"
}

test "an option moves the reading line, from the window's first row to its last" {
  (line_percent, row) = each((0, 0), (50, 199), (100, 399))
  var tracker = open(manual(), Options { line_percent })
  expect tracker.update(:scrolled(999 - row), at(0s)).highlighted == "intro"
  expect tracker.update(:scrolled(1000 - row), at(0s)).highlighted == "usage"
}

test "the path has every level of nesting, whether scrolled to or clicked" {
  var sections = List<Section>()
  for id in ["verse", "chapter", "book", "volume"] {
    sections = [Section { id, extent: Extent(1000, 2000), children: sections }]
  }

  var tracker = open(Layout(3000, sections))
  place = tracker.update(each(:scrolled(1000), :clicked("verse")), at(0s))
  expect place.path == ["volume", "book", "chapter", "verse"]
}

test "with less than a screenful of scrolling, the sections share what there is" {
  sections = List.filled_by(5, row => {
    Section { id: "{row}", extent: Extent(row * 100, row * 100 + 100) }
  })

  var tracker = open(Layout(500, sections))
  for scroll in 0..100 {
    expect tracker.update(:scrolled(scroll), at(0s)).highlighted == "{scroll / 20}"
  }
}

test "a section isn't highlighted until it comes out from behind the keyboard" {
  sections = [
    Section { id: "usage", extent: Extent(0, 2900) },
    Section { id: "thanks", extent: Extent(2900, 2980) },
    Section { id: "license", extent: Extent(2980, 3000) },
  ]

  // The document is padded by the keyboard's height.
  var tracker = open(Layout(3200, sections))
  _ = tracker.update(:covered([Extent(200, 400)]), at(0s))
  expect tracker.update(:scrolled(2700), at(0s)).highlighted == "usage"
  expect tracker.update(:scrolled(2770), at(0s)).highlighted == "thanks"
  expect tracker.update(:scrolled(2800), at(0s)).highlighted == "license"
}
