import reading { Extent, Layout, Position, Section, Tracker }
import ./helpers { at, manual, open }

test "a clicked entry is highlighted at once, and wherever its jump goes" (path: List<Position>) {
  var tracker = open(manual())
  expect tracker.update(:clicked("install"), at(0s)).path == ["usage", "install"]
  for frame, scroll in path {
    expect tracker.update(:scrolled(scroll), at(frame * 1ms)).highlighted == "install"
  }
}

test "a jump may start late, stutter and overshoot" {
  var tracker = open(manual())
  _ = tracker.update(:clicked("usage"), at(0s))
  for (scroll, time) in [(10, 999ms), (500, 1998ms), (1000, 2s), (1300, 2249ms), (1000, 3s)] {
    expect tracker.update(:tick, at(time)).highlighted == "usage"
    expect tracker.update(:scrolled(scroll), at(time)).highlighted == "usage"
  }
}

test "an entry that shares the last screen keeps the highlight until the reader scrolls" {
  var tracker = open(manual())
  _ = tracker.update(:clicked("thanks"), at(0s))
  _ = tracker.update(:scrolled(2600), at(0s))
  expect tracker.update(:blurred, at(1h)).highlighted == "thanks"
  expect tracker.update(:laid_out(manual(), 2600), at(1h)).highlighted == "thanks"
  expect tracker.update(:scrolled(2600), at(1h)).highlighted == "thanks"
  expect tracker.update(:scrolled(2599), at(1h)).highlighted == "license"
}

test "scrolling is the reader's own once the window has rested at the target" {
  var tracker = open(manual())
  _ = tracker.update(:clicked("intro"), at(0s))
  expect tracker.update(:scrolled(1500), at(250ms)).highlighted == "install"
}

test "a jump that never arrives gives the highlight back" {
  var tracker = open(manual())
  _ = tracker.update(:clicked("license"), at(0s))
  _ = tracker.update(:scrolled(1500), at(100ms))
  expect tracker.update(:tick, at(1099ms)).highlighted == "license"
  expect tracker.update(:tick, at(1100ms)).highlighted == "install"
}

test "a jump upward that never arrives gives the highlight back too" {
  var tracker = open(manual())
  _ = tracker.update(:scrolled(2600), at(0s))
  _ = tracker.update(:clicked("intro"), at(0s))
  _ = tracker.update(:scrolled(1500), at(100ms))
  expect tracker.update(:tick, at(1099ms)).highlighted == "intro"
  expect tracker.update(:tick, at(1100ms)).highlighted == "install"
}

test "the reader can interrupt a jump" {
  var tracker = open(manual())
  _ = tracker.update(:clicked("license"), at(0s))
  _ = tracker.update(:scrolled(1500), at(100ms))
  expect tracker.update(:interrupted, at(110ms)).highlighted == "install"
}

test "an interrupted entry that's in view keeps the highlight, but only until the next scroll" {
  var tracker = open(manual())
  _ = tracker.update(:clicked("thanks"), at(0s))
  _ = tracker.update(:scrolled(2600), at(100ms))
  expect tracker.update(:interrupted, at(110ms)).highlighted == "thanks"
  expect tracker.update(:scrolled(2599), at(110ms)).highlighted == "license"
}

test "a second click takes over, unless its section doesn't exist" {
  var tracker = open(manual())
  _ = tracker.update(:clicked("license"), at(0s))
  expect tracker.update(:clicked("usage"), at(10ms)).highlighted == "usage"
  expect tracker.update(:clicked("index"), at(20ms)).highlighted == "usage"
}

const long_intro = Section { id: "intro", extent: Extent(0, 5000) }

fn longer_manual() -> Layout {
  Layout(6000, [long_intro, Section { id: "thanks", extent: Extent(5000, 6000) }])
}

test "a jump outlasts a new layout, unless that removes its section" {
  var tracker = open(manual())
  _ = tracker.update(:clicked("thanks"), at(0s))
  expect tracker.update(:laid_out(longer_manual(), 0), at(10ms)).highlighted == "thanks"
  expect tracker.update(:laid_out(Layout(5000, [long_intro]), 0), at(20ms)).highlighted == "intro"
}

test "a jump goes on if a picture loads and pushes its target away" {
  var tracker = open(manual())
  _ = tracker.update(:clicked("thanks"), at(0s))
  _ = tracker.update(:scrolled(2600), at(0s))
  _ = tracker.update(:laid_out(longer_manual(), 2600), at(200ms))
  expect tracker.update(:scrolled(4000), at(600ms)).highlighted == "thanks"
}

test "a jump from a contents drawer that hides the page still clears the header" {
  sections = [
    Section { id: "note", extent: Extent(1000, 1050) },
    Section { id: "usage", extent: Extent(1050, 3000) },
  ]

  header = Extent(0, 60)
  drawer = each(Extent(0, 400), Extent(60, 400))
  var tracker = open(Layout(3000, sections))
  _ = tracker.update(:covered([header, drawer]), at(0s))
  _ = tracker.update(:clicked("note"), at(0s))
  target = tracker.scroll_target("note") else panic("the layout has that section")
  _ = tracker.update(:scrolled(target), at(0s))
  _ = tracker.update(:covered([header]), at(100ms))
  expect tracker.update(:tick, at(1m)).highlighted == "note"
  expect target == 940
}

// The reader has just clicked d, which is behind the footer even at its target of 4200.
fn click_behind_footer() -> Tracker {
  sections = [
    Section { id: "c", extent: Extent(0, 4900) },
    Section { id: "d", extent: Extent(4900, 4960) },
    Section { id: "e", extent: Extent(4960, 5000) },
  ]

  var tracker = open(Layout(5000, sections), height: 800, covers: [Extent(680, 800)])
  _ = tracker.update(:clicked("d"), at(0s))
  tracker
}

test "an entry that's stuck behind a footer keeps the highlight until the next scroll" {
  var tracker = click_behind_footer()
  _ = tracker.update(:scrolled(4200), at(100ms))
  if each(false, true) {
    expect tracker.update(:interrupted, at(110ms)).highlighted == "d"
  }

  expect tracker.update(:tick, at(5s)).highlighted == "d"
  expect tracker.update(:scrolled(4000), at(6s)).highlighted == "c"
  expect tracker.update(:scrolled(4200), at(7s)).highlighted == "e"
}

test "it doesn't if the window rests just off its target" {
  var tracker = click_behind_footer()
  _ = tracker.update(:scrolled(each(4199, 4201)), at(100ms))
  expect tracker.update(:tick, at(5s)).highlighted == "e"
}

test "it loses the highlight for good if its target then moves" {
  var tracker = click_behind_footer()
  _ = tracker.update(:scrolled(4200), at(100ms))
  expect tracker.update(:resized(799), at(5s)).highlighted == "e"
  expect tracker.update(:resized(800), at(6s)).highlighted == "e"
}

test "an entry that's stuck behind a header keeps the highlight too" {
  sections = [
    Section { id: "title", extent: Extent(0, 40) },
    Section { id: "body", extent: Extent(40, 3000) },
  ]

  var tracker = open(Layout(3000, sections))
  _ = tracker.update(:covered([Extent(0, 60)]), at(0s))
  _ = tracker.update(:clicked("title"), at(0s))
  expect tracker.update(:tick, at(1h)).highlighted == "title"
  expect tracker.update(:scrolled(1), at(1h)).highlighted == "body"
}
