import reading { Extent, Item, Layout, Length, Options, Position, Section, Tracker, Window }
import ./helpers { at }

test "no size, position, time or option overflows" (
  length: Length,
  extents: List<Extent>,
  window: Window,
  options: Options,
  steps: List<(Position, Duration)>,
) {
  var items = List<Item>()
  for extent in extents.sorted_by(extent => extent.top) {
    if extent.top <= length { items.push(Item { id: "{items.size}", extent }) }
  }

  with_height = items.count(item => item.extent.top < item.extent.bottom)
  sections = items.map(item => Section { id: item.id, extent: item.extent })
  var tracker = Tracker(Layout(length, sections, items), window, at(0s), options)
  var seen = tracker.update(:clicked("0"), at(0s)).newly_seen.size
  for (scroll, time) in steps {
    place = tracker.update(:scrolled(scroll), at(time))
    seen += place.newly_seen.size
    expect seen + place.unread.above + place.unread.in_view + place.unread.below == with_height
    expect (tracker.continue_target() is none) == (seen == with_height)
    expect items.all(item => tracker.progress(item.id) is some(bar) and bar.finished <= bar.total)
  }
}

test "the largest document can be read for the longest time" {
  most = 1 << 53
  whole = Extent(-most, most)
  sections = [
    Section { id: "all", extent: whole },
    Section { id: "end", extent: Extent(most, most) },
  ]
  layout = Layout(most, sections, [Item { id: "all", extent: whole }])
  window = Window { height: each(1, most / 2 + 1, most - 1), is_focused: true, scroll: -most }
  var tracker = Tracker(layout, window, MonotonicTime.distant_past())
  place = tracker.update(:scrolled(most - window.height), MonotonicTime.distant_future())
  expect place.newly_seen == ["all"] and place.highlighted == "end"
}
