import reading { Event, Extent, Section }
import ./helpers { Slot, at, column, counts, document, open, up_to }

const messages = column(up_to(120).map(number => Slot { id: "{number}", height: 80 }), top: 100)
const sections = [Section { id: "s", extent: Extent(5000, 6000) }]

test "continue reads a thread through under a floating header" {
  var tracker = open(document(messages, sections), height: 800, covers: [Extent(8, 64)])
  var place = tracker.update(:tick, at(2s))
  expect tracker.continue_target() == 756
  for press in 1..=13 {
    target = tracker.continue_target() else panic("there's more to read")
    _ = tracker.update(:scrolled(target), at(press * 2s))
    place = tracker.update(:tick, at((press + 1) * 2s))
  }

  expect counts(place) == (0, 0, 0) and tracker.continue_target() is none
}

test "a section lands below a cover that's near the top, and hides up to half the window" {
  (cover, target) = each((Extent(8, 64), 4936), (Extent(40, 96), 4904), (Extent(8, 408), 4592))
  tracker = open(document(messages, sections), height: 800, covers: [cover])
  expect tracker.scroll_target("s") == target
}

test "a cover that's lower, larger or empty isn't taken to reach the top" {
  cover = each(Extent(41, 97), Extent(8, 409), Extent(8, 8))
  tracker = open(document(messages, sections), height: 800, covers: [cover])
  expect tracker.scroll_target("s") == 5000
}

test "behind a dialog, a floating header counts by its size from the top" {
  (header, target) = each((Extent(8, 400), 4600), (Extent(8, 401), 5000))
  var tracker = open(document(messages, sections), height: 800, covers: [header])
  _ = tracker.update(:covered([header, Extent(0, 800)]), at(0s))
  expect tracker.scroll_target("s") == target
}

test "how near is near enough goes by the window's present height" {
  var tracker = open(document(messages, sections), height: 800, covers: [Extent(40, 96)])
  _ = tracker.update(:resized(799), at(0s))
  expect tracker.scroll_target("s") == 5000
  _ = tracker.update(:resized(800), at(0s))
  expect tracker.scroll_target("s") == 4904
}

type Height = Int where 20 <= it <= 1000
type Row = Int where 0 <= it <= 1000
type Scroll = Int where 0 <= it <= 9200

// A header that floats, in a window of this height, with a keyboard, a dialog or neither.
data Screen { height: Height, gap: Row, size: Row, other_ends: (Row, Row)? }

fn Screen.header(self) -> Extent {
  top = @gap % (@height / 20 + 1)
  Extent(top, top + 1 + @size % (@height / 2))
}

fn Screen.covers(self, header_top: Int) -> List<Extent> {
  header = Extent(header_top, @header().bottom)
  (one, other) = @other_ends else return [header]
  [Extent(min(one, other), max(one, other)), header]
}

test "no scroll target is behind a floating header" (screen: Screen) {
  var tracker = open(document(messages, sections), height: screen.height, covers: [screen.header()])
  expect tracker.scroll_target("s") == 5000 - screen.header().bottom
  expect tracker.divider_target() == max(100 - screen.header().bottom, 0)
}

test "every answer under a floating header is as if it had been reported from 0" (
  steps: List<(Screen, Scroll)>,
) {
  var floating = open(document(messages, sections), height: 800), fixed = copy floating
  for step, (screen, scroll) in steps {
    // The covers come first, so it's the new height that has to decide what they are.
    now = at(step * 2s)
    _ = floating.update(:covered(screen.covers(screen.header().top)), now)
    _ = fixed.update(:covered(screen.covers(0)), now)
    for event in [Event.resized(screen.height), :scrolled(scroll)] {
      expect floating.update(event, now) == fixed.update(event, now)
    }

    expect floating.update(:tick, now + 2s) == fixed.update(:tick, now + 2s)
    expect floating.scroll_target("s") == fixed.scroll_target("s")
    expect floating.continue_target() == fixed.continue_target()
    expect floating.divider_target() == fixed.divider_target()
  }
}
