import reading { Extent, Layout, Position, Section }
import ./helpers { at, manual, open }

test "a clicked entry is highlighted at once, and wherever its jump goes" (path: List<Position>) {
  var tracker = open(manual())
  expect tracker.update(:clicked("install"), at(0s)).path == ["usage", "install"]
  for frame, scroll in path {
    expect tracker.update(:scrolled(scroll), at(frame * 1ms)).highlighted == "install"
  }
}

test "a jump may start late, stutter and overshoot" {
  var tracker = open(manual())
  _ = tracker.update(:clicked("usage"), at(0s))
  for (scroll, time) in [(10, 999ms), (500, 1998ms), (1000, 2s), (1300, 2249ms), (1000, 3s)] {
    expect tracker.update(:tick, at(time)).highlighted == "usage"
    expect tracker.update(:scrolled(scroll), at(time)).highlighted == "usage"
  }
}

test "an entry that shares the last screen keeps the highlight until the reader scrolls" {
  var tracker = open(manual())
  _ = tracker.update(:clicked("thanks"), at(0s))
  _ = tracker.update(:scrolled(2600), at(0s))
  expect tracker.update(:blurred, at(1h)).highlighted == "thanks"
  expect tracker.update(:laid_out(manual(), 2600), at(1h)).highlighted == "thanks"
  expect tracker.update(:scrolled(2600), at(1h)).highlighted == "thanks"
  expect tracker.update(:scrolled(2599), at(1h)).highlighted == "license"
}

test "scrolling is the reader's own once the window has rested at the target" {
  var tracker = open(manual())
  _ = tracker.update(:clicked("intro"), at(0s))
  expect tracker.update(:scrolled(1500), at(250ms)).highlighted == "install"
}

test "a jump that never arrives gives the highlight back" {
  var tracker = open(manual())
  _ = tracker.update(:clicked("license"), at(0s))
  _ = tracker.update(:scrolled(1500), at(100ms))
  expect tracker.update(:tick, at(1099ms)).highlighted == "license"
  expect tracker.update(:tick, at(1100ms)).highlighted == "install"
}

test "a jump upward that never arrives gives the highlight back too" {
  var tracker = open(manual())
  _ = tracker.update(:scrolled(2600), at(0s))
  _ = tracker.update(:clicked("intro"), at(0s))
  _ = tracker.update(:scrolled(1500), at(100ms))
  expect tracker.update(:tick, at(1099ms)).highlighted == "intro"
  expect tracker.update(:tick, at(1100ms)).highlighted == "install"
}

test "the reader can interrupt a jump" {
  var tracker = open(manual())
  _ = tracker.update(:clicked("license"), at(0s))
  _ = tracker.update(:scrolled(1500), at(100ms))
  expect tracker.update(:interrupted, at(110ms)).highlighted == "install"
}

test "an interrupted entry that's in view keeps the highlight, but only until the next scroll" {
  var tracker = open(manual())
  _ = tracker.update(:clicked("thanks"), at(0s))
  _ = tracker.update(:scrolled(2600), at(100ms))
  expect tracker.update(:interrupted, at(110ms)).highlighted == "thanks"
  expect tracker.update(:scrolled(2599), at(110ms)).highlighted == "license"
}

test "a second click takes over, unless its section doesn't exist" {
  var tracker = open(manual())
  _ = tracker.update(:clicked("license"), at(0s))
  expect tracker.update(:clicked("usage"), at(10ms)).highlighted == "usage"
  expect tracker.update(:clicked("index"), at(20ms)).highlighted == "usage"
}

const long_intro = Section { id: "intro", extent: Extent(0, 5000) }

fn longer_manual() -> Layout {
  Layout(6000, [long_intro, Section { id: "thanks", extent: Extent(5000, 6000) }])
}

test "a jump outlasts a new layout, unless that removes its section" {
  var tracker = open(manual())
  _ = tracker.update(:clicked("thanks"), at(0s))
  expect tracker.update(:laid_out(longer_manual(), 0), at(10ms)).highlighted == "thanks"
  expect tracker.update(:laid_out(Layout(5000, [long_intro]), 0), at(20ms)).highlighted == "intro"
}

test "a jump goes on if a picture loads and pushes its target away" {
  var tracker = open(manual())
  _ = tracker.update(:clicked("thanks"), at(0s))
  _ = tracker.update(:scrolled(2600), at(0s))
  _ = tracker.update(:laid_out(longer_manual(), 2600), at(200ms))
  expect tracker.update(:scrolled(4000), at(600ms)).highlighted == "thanks"
}

test "a jump from a contents drawer that hides the page still clears the header" {
  sections = [
    Section { id: "note", extent: Extent(1000, 1050) },
    Section { id: "usage", extent: Extent(1050, 3000) },
  ]

  header = Extent(0, 60)
  drawer = each(Extent(0, 400), Extent(60, 400))
  var tracker = open(Layout(3000, sections))
  _ = tracker.update(:covered([header, drawer]), at(0s))
  _ = tracker.update(:clicked("note"), at(0s))
  target = tracker.scroll_target("note") else panic("the layout has that section")
  _ = tracker.update(:scrolled(target), at(0s))
  _ = tracker.update(:covered([header]), at(100ms))
  expect tracker.update(:tick, at(1m)).highlighted == "note"
  expect target == 940
}
