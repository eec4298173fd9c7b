fn section(id: Str, top: Length, bottom: Length, take children: List<Section> = []) -> Section {
  Section { id, extent: Extent(top, bottom), children }
}

fn manual() -> Outline {
  Outline(3000, [
    section("intro", 80, 1000),
    section("usage", 1000, 2900, [section("install", 1100, 1500), section("run", 1530, 2000)]),
    section("thanks", 2900, 2980),
    section("license", 2980, 3000),
  ])
}

// The reading line rests 100 below the top of this window.
fn path_at(outline: Outline, scroll: Int, take covers: List<Extent> = []) -> List<Text> {
  index = outline.current(Viewport(scroll, 401, covers), 25) else return []
  outline.path(index)
}

test "a heading becomes current when it reaches the reading line" {
  expect path_at(manual(), 899) == ["intro"]
  expect path_at(manual(), 900) == ["usage"]
  expect path_at(manual(), 1000) == ["usage", "install"]
}

test "a header moves the reading line down" {
  expect path_at(manual(), 749, [Extent(0, 200)]) == ["intro"]
  expect path_at(manual(), 750, [Extent(0, 200)]) == ["usage"]
}

test "the margin between two subsections doesn't flash their parent" {
  expect path_at(manual(), each(1400..1430)) == ["usage", "install"]
}

test "the parent takes over once its last subsection has scrolled away" {
  expect path_at(manual(), 1999) == ["usage", "run"]
  expect path_at(manual(), 2000) == ["usage"]
}

test "the first section is current under a title, and when the page bounces past its top" {
  expect path_at(manual(), each(0, -50)) == ["intro"]
}

test "the last section is current at the end, even under a banner" {
  expect path_at(manual(), each(2599, 2650)) == ["license"]
  expect path_at(manual(), 2599, [Extent(300, 401)]) == ["license"]
}

test "nothing is current while no section is in view" {
  expect path_at(Outline(5000, [section("only", 2000, 2100)]), each(0, 2100, 4599)) == []
  expect path_at(Outline(5000, []), 100) == []
}

test "a document that fits the window is in its first section" {
  expect path_at(Outline(200, [section("a", 0, 100), section("b", 100, 200)]), 0) == ["a"]
}

test "the last section can be reached with one pixel of scrolling" {
  outline = Outline(402, [section("a", 0, 401), section("b", 401, 402)])
  expect path_at(outline, 0) == ["a"] and path_at(outline, 1) == ["b"]
}

test "a last section with no height at all is current at the end" {
  outline = Outline(1000, [section("a", 0, 1000), section("end", 1000, 1000)])
  expect path_at(outline, 598) == ["a"] and path_at(outline, 599) == ["end"]
}

type Height = Int where 2 <= it <= 60

test "with a screenful of scrolling, every section gets its turn, in order" (
  heights: List<Height>,
  window_height: Height,
  line_percent: Percent,
) {
  var sections = List<Section>(), length = 0
  for index, height in heights {
    sections.push(section("{index}", length, length + height))
    length += height
  }

  if length < 2 * window_height { return }
  outline = Outline(length, sections)
  var turns = List<Size?>()
  for scroll in 0..=length - window_height {
    turns.push(outline.current(Viewport(scroll, window_height, []), line_percent))
  }

  turns.dedup()
  expect turns.size == heights.size
  for index, turn in turns { expect turn == index }
}

test "sections that make no sense are refused, and rounding errors aren't" {
  expect Outline(99, [section("a", 0, 50, [section("a", 9, 20)])]) fails :duplicate_id("a")
  expect Outline(99, [section("a", 10, 50, [section("b", 9, 20)])]) fails :out_of_order("b")
  expect Outline(99, [section("a", 100, 150)]) fails :past_end("a")
  _ = Outline(99, [section("a", 0, 51, [section("b", 9, 52)]), section("c", 50, 100)])
}
