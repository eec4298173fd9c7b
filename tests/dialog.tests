import reading { Extent, Layout, Place, Section }
import ./helpers { Slot, at, column, open, up_to }

type BarHeight = Int where 0 <= it < 100
type Scroll = Int where 0 <= it <= 1600

test "a dialog that hides the page stops its time, and changes nothing else" (
  header: BarHeight,
  footer: BarHeight,
  scroll: Scroll,
  is_over_bars: Bool,
) {
  items = column(up_to(100).map(number => Slot { id: "{number}", height: 20 }))
  page = Layout(2000, items.map(item => Section { id: item.id, extent: item.extent }), items)
  bars: List<Extent> = [Extent(0, header), Extent(400 - footer, 400)]
  dialog = if is_over_bars { Extent(0, 400) } else { Extent(header, 400 - footer) }
  var tracker = open(page)
  _ = tracker.update(:covered(bars), at(0s))
  before = tracker.update(:laid_out(page, scroll), at(0s))
  target = tracker.scroll_target("50")

  _ = tracker.update(:covered(bars + [dialog]), at(0s))
  expect tracker.update(:tick, at(1h)) == Place { ..before, wake_at: none }
  expect tracker.scroll_target("50") == target
}

test "behind a dialog, a scroll target clears a header of up to half the window" {
  inner = Section { id: "x", extent: Extent(2000, 4900) }
  sections = [
    Section { id: "c", extent: Extent(0, 4900), children: [inner] },
    Section { id: "d", extent: Extent(4900, 4960) },
    Section { id: "e", extent: Extent(4960, 5000) },
  ]

  (header, target) = each((300, 1700), (301, 2000))
  tracker = open(Layout(5000, sections), height: 600, covers: [Extent(0, header), Extent(0, 600)])
  expect tracker.scroll_target("x") == target
}
