import reading { Extent, Item, Layout, Place, Section }
import ./helpers { at, open }

type BarHeight = Int where 0 <= it < 100
type Scroll = Int where 0 <= it <= 1600

fn page() -> Layout {
  items = List.filled_by(100, row => Item { id: "{row}", extent: Extent(row * 20, row * 20 + 20) })
  Layout(2000, items.map(item => Section { id: item.id, extent: item.extent }), items)
}

test "a dialog that hides the page stops its time, and changes nothing else" (
  header: BarHeight,
  footer: BarHeight,
  scroll: Scroll,
  is_over_bars: Bool,
) {
  bars: List<Extent> = [Extent(0, header), Extent(400 - footer, 400)]
  dialog = if is_over_bars { Extent(0, 400) } else { Extent(header, 400 - footer) }
  var tracker = open(page())
  _ = tracker.update(:covered(bars), at(0s))
  before = tracker.update(:laid_out(page(), scroll), at(0s))
  target = tracker.scroll_target("50")

  _ = tracker.update(:covered(bars + [dialog]), at(0s))
  expect tracker.update(:tick, at(1h)) == Place { ..before, wake_at: none }
  expect tracker.scroll_target("50") == target
}
