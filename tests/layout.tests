import reading { Extent, Item, Layout, LayoutError, Section }
import ./helpers { at, open }

type Small = Int where -2 <= it <= 5

data Block { number: Small, top: Small, height: u8 }

// A longer list would nearly always have a fault.
type Blocks = List<Block> where it.size <= 4

fn first_fault(length: Int, blocks: [Block]) -> LayoutError? {
  for index, block in blocks {
    id = "{block.number}"
    if blocks[..index].any(earlier => earlier.number == block.number) { return :duplicate_id(id) }
    if blocks[..index].any(earlier => earlier.top > block.top) { return :out_of_order(id) }
    if block.top > length { return :past_end(id) }
  }

  none
}

fn refusal(length: Int, sections: [Section], take items: List<Item>) -> LayoutError? {
  _ = Layout(length, sections, items) catch error { return error }
  none
}

test "a layout is refused for its first fault, and accepted if it has none" (blocks: Blocks) {
  items = blocks.map(block => {
    Item { id: "{block.number}", extent: Extent(block.top, block.top + block.height) }
  })

  flat = items.map(item => Section { id: item.id, extent: item.extent })
  var nested = List<Section>()
  for section in reverse flat { nested = [Section { ..section, children: nested }] }

  fault = first_fault(4, blocks)
  expect refusal(4, [], items) == fault
  expect refusal(4, flat, []) == fault
  expect refusal(4, nested, []) == fault
}

test "a refusal names the id that's at fault" {
  expect LayoutError.duplicate_id("a").text() == `the id "a" is used twice`
  expect LayoutError.out_of_order("a").text() == `"a" starts above the one that's listed before it`
  expect LayoutError.past_end("a").text() == `"a" starts past the end of the document`
}

test "sections may nest to any depth, as in a long chain of replies" {
  depth = 1_000_000
  var sections = List<Section>()
  for level in reverse 0..depth {
    sections = [Section { id: "{level}", extent: Extent(level, depth), children: sections }]
  }

  var tracker = open(Layout(depth, sections))
  expect tracker.update(:scrolled(depth - 400), at(0s)).path.size == depth
}

test "items that make no sense are refused" {
  first = Item { id: "a", extent: Extent(0, 10) }
  second = Item { id: "b", extent: Extent(10, 20) }
  expect Layout(20, items: [first, first]) fails :duplicate_id("a")
  expect Layout(20, items: [second, first]) fails :out_of_order("a")
  expect Layout(9, items: [first, second]) fails :past_end("b")
}
