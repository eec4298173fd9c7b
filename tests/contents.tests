import reading { Extent, Layout }
import ./helpers { at, manual, open }

test "the highlight follows scrolling, down to a short last section" {
  var tracker = open(manual())
  expect tracker.update(:tick, at(0s)).highlighted == "intro"
  place = tracker.update(:scrolled(1500), at(0s))
  expect place.highlighted == "install" and place.path == ["usage", "install"]
  expect tracker.update(:scrolled(2600), at(0s)).highlighted == "license"
}

test "the highlight follows covers, resizes and new layouts" {
  var tracker = open(manual())
  expect tracker.update(:scrolled(850), at(0s)).highlighted == "intro"
  expect tracker.update(:covered([Extent(0, 100)]), at(0s)).highlighted == "usage"
  expect tracker.update(:resized(200), at(0s)).highlighted == "intro"
  place = tracker.update(:laid_out(Layout(0), 0), at(0s))
  expect place.highlighted is none and place.path == []
}

test "only a section that exists has a scroll target" {
  expect open(manual()).scroll_target("usage") == 1000
  expect open(manual()).scroll_target("index") is none
}
