import reading { Extent, Item, Layout, Length, Options, Position, Section, Tracker, Window }
import ./helpers { at, bar, counts, open }

test "no size, position, time or option overflows" (
  length: Length,
  extents: List<Extent>,
  window: Window,
  options: Options,
  steps: List<(Position, Duration)>,
) {
  var items = List<Item>()
  for extent in extents.sorted_by(extent => extent.top) {
    if extent.top <= length { items.push(Item { id: "{items.size}", extent }) }
  }

  with_height = items.count(item => item.extent.top < item.extent.bottom)
  sections = items.map(item => Section { id: item.id, extent: item.extent })
  var tracker = Tracker(Layout(length, sections, items), window, at(0s), options)
  var seen = tracker.update(:clicked("0"), at(0s)).newly_seen.size
  for (scroll, time) in steps {
    place = tracker.update(:scrolled(scroll), at(time))
    seen += place.newly_seen.size
    expect seen + place.unread.above + place.unread.in_view + place.unread.below == with_height
    expect (tracker.continue_target() is none) == (seen == with_height)
    expect items.all(
      item => tracker.progress(item.id) is some(progress) and progress.finished <= progress.total
    )
  }
}

test "the largest document can be read for the longest time" {
  most = 1 << 53
  whole = Extent(-most, most)
  sections = [
    Section { id: "all", extent: whole },
    Section { id: "end", extent: Extent(most, most) },
  ]
  layout = Layout(most, sections, [Item { id: "all", extent: whole }])
  window = Window { height: each(1, most / 2 + 1, most - 1), is_focused: true, scroll: -most }
  var tracker = Tracker(layout, window, MonotonicTime.distant_past())
  place = tracker.update(:scrolled(most - window.height), MonotonicTime.distant_future())
  expect place.newly_seen == ["all"] and place.highlighted == "end"
}

test "the largest document can be read through, a part at a time" {
  most = 1 << 53
  layout = Layout(most, items: [Item { id: "p", extent: Extent(0, most) }])
  var tracker = open(layout, Options { part_height: 1 }, height: 800)
  for done in 0..1000 {
    expect bar(tracker) == "{done} of 1000"
    target = tracker.continue_target() else panic("there's more to read")
    _ = tracker.update(:scrolled(target), at(done * 2s))
    expect tracker.update(:tick, at((done + 1) * 2s)).newly_seen.has("p") == (done == 999)
  }
}

test "the largest document can be edited and read through again, and is reported once" {
  most = 1 << 53
  layout = Layout(most, items: [Item { id: "p", extent: Extent(0, most) }])
  var tracker = open(layout, Options { part_height: 1 }, height: 800)
  for step in 0..2000 {
    if step == 1000 { _ = tracker.update(:edited("p"), at(step * 2s)) }
    expect bar(tracker) == "{step % 1000} of 1000"
    target = tracker.continue_target() else panic("there's more to read")
    _ = tracker.update(:scrolled(target), at(step * 2s))
    place = tracker.update(:tick, at((step + 1) * 2s))
    expect place.newly_seen.has("p") == (step == 999)
    expect counts(place) == (0, Int(step % 1000 < 999), 0)
  }
}
