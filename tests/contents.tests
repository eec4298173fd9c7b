import reading { Extent, Layout, Section, Tracker, Window }
import ./helpers { at }

fn manual() -> Layout {
  Layout(3000, [
    Section { id: "intro", extent: Extent(0, 1000) },
    Section {
      id: "usage",
      extent: Extent(1000, 2900),
      children: [Section { id: "install", extent: Extent(1200, 2900) }],
    },
    Section { id: "thanks", extent: Extent(2900, 2980) },
    Section { id: "license", extent: Extent(2980, 3000) },
  ])
}

fn open_manual() -> Tracker {
  Tracker(manual(), Window { height: 400, is_focused: true }, at(0s))
}

test "the highlight follows scrolling, down to a short last section" {
  var tracker = open_manual()
  expect tracker.update(:tick, at(0s)).highlighted == "intro"
  place = tracker.update(:scrolled(1500), at(0s))
  expect place.highlighted == "install" and place.path == ["usage", "install"]
  expect tracker.update(:scrolled(2600), at(0s)).highlighted == "license"
}

test "the highlight follows covers, resizes and new layouts" {
  var tracker = open_manual()
  expect tracker.update(:scrolled(850), at(0s)).highlighted == "intro"
  expect tracker.update(:covered([Extent(0, 100)]), at(0s)).highlighted == "usage"
  expect tracker.update(:resized(200), at(0s)).highlighted == "intro"
  place = tracker.update(:laid_out(Layout(0), 0), at(0s))
  expect place.highlighted is none and place.path == []
}

test "only a section that exists has a scroll target" {
  expect open_manual().scroll_target("usage") == 1000
  expect open_manual().scroll_target("index") is none
}
