// Runs generated visits through the tracker and through a model, which looks at every pixel of
// every item in every millisecond. The world is tiny so that things often coincide.
import reading {
  Divider, Event, Exposure, Extent, Item, JumpOptions, Layout, Options, PaceOptions, Place,
  Progress, Section, Tracker, UnreadCounts, Window,
}
import ./helpers { at, up_to }

type Small = Int where 0 <= it <= 7
type Few = Int where 1 <= it <= 3
type Row = Int where 0 <= it <= 12
type Tenths = Int where 0 <= it <= 10

// Each block is both an item and a section. Sections nest by level, as Markdown's headings do.
data Block { number: Small, level: Small, top: Row, height: Small, is_read: Bool }

fn Block.id(self) -> Text { "{@number}" }
fn Block.extent(self) -> Extent { Extent(@top, @top + @height) }

data Cover { top: Small, height: Small }

fn Cover.extent(self) -> Extent { Extent(@top, @top + @height) }

fn is_under(cover: Extent, row: Int) -> Bool { cover.top <= row < cover.bottom }

// With more of them, the window would seldom have anything showing.
type Covers = List<Cover> where it.size <= 2

type Step =
  | scroll(Row)
  // Scrolls to the clicked entry's target.
  | arrive
  | continue_reading
  | resize(Small)
  // Makes the window about tall enough for a header to float one row down.
  | enlarge(Few)
  | cover(Covers)
  | put(Block)
  | delete(Small)
  | rewrite(Small)
  // A whole new document, its length and the scroll position in it.
  | reload(List<Block>, Row, Row)
  | focus(Bool)
  | click(Small)
  | interrupt
  | new_visit
  | wait

// The options, with their times in milliseconds. Those that can't be 0 have 1 added.
data Settings {
  line: Tenths,
  part_height: Few?,
  item_share: Tenths,
  window_share: Tenths,
  seen_after: Small,
  time_per_window: Row,
  settle_after: Small,
  rest_at_target: Small,
  rest_elsewhere: Small,
}

fn Settings.options(self) -> Options {
  Options {
    line_percent: @line * 10,
    part_height: @part_height,
    exposure: Exposure { item_percent: @item_share * 10, window_percent: @window_share * 10 },
    seen_after: (@seen_after + 1) * 1ms,
    pace: PaceOptions {
      time_per_window: @time_per_window * 1ms,
      settle_after: (@settle_after + 1) * 1ms,
    },
    jump: JumpOptions {
      rest_at_target: (@rest_at_target + 1) * 1ms,
      rest_elsewhere: (@rest_elsewhere + 1) * 1ms,
    },
  }
}

// How things stand when the visit begins.
data Start {
  settings: Settings,
  blocks: List<Block>,
  length: Row,
  scroll: Row,
  height: Small,
  covers: Covers,
  is_focused: Bool,
}

fn Start.model(self) -> Model {
  var model = Model {
    options: @settings.options(),
    height: @height,
    covers: @covers,
    is_focused: @is_focused,
  }

  _ = model.perform(:reload(@blocks, @length, @scroll))
  model
}

fn Start.tracker(self) -> Tracker {
  covers = @covers.map(cover => cover.extent())
  window = Window { height: @height, is_focused: @is_focused, scroll: @scroll, covers }
  Tracker(@model().layout(), window, at(0s), @settings.options())
}

data Model {
  options: Options,
  blocks: List<Block> = [],
  length: Int = 0,
  scroll: Int = 0,
  height: Int,
  covers: Covers,
  is_focused: Bool,
  backlog: Duration = 0s,
  times: List<Duration> = List.filled(8, 0s),
  part_times: List<List<Duration>> = List.filled(8, List<Duration>()),
  // An edit takes a block off the first of these lists, but not off the second.
  seen: List<Int> = [],
  reported: List<Int> = [],
  anchor: Int? = none,
  // The blocks from the divider down.
  below_divider: List<Int> = [],
  // The blocks that were below the divider when they were last in the document. The first list is
  // for the visit's own divider, and each arrival that borrows it starts another.
  were_below: List<List<Int>> = [[]],
  // The numbers in each layout of this visit so far.
  layouts: List<List<Int>> = [],
  clicked: Int? = none,
  // How much longer the window has to be still for the jump to be over.
  rest_left: Duration = 0s,
}

fn nest(blocks: [Block]) -> List<Section> {
  first = blocks.first() else return []
  rest = blocks[1..]
  end = rest.find_where(block => block.level <= first.level) else rest.size
  var sections = nest(rest[end..])
  sections.insert(0, Section {
    id: first.id(),
    extent: first.extent(),
    children: nest(rest[..end]),
  })

  sections
}

fn Model.layout(self) -> Layout {
  items = @blocks.map(block => {
    Item { id: block.id(), extent: block.extent(), is_read: block.is_read }
  })

  Layout(@length, nest(@blocks), items)
}

fn Model.block(self, number: Int?) -> Block? {
  @blocks.first_where(block => block.number == number)
}

fn Model.unread(self) -> List<Block> {
  @blocks.filter(block => block.height > 0 and not block.is_read and not @seen.has(block.number))
}

fn Model.rows_clear_of(self, covers: [Extent]) -> List<Int> {
  up_to(@height).filter(row => not covers.any(cover => is_under(cover, row)))
}

fn Model.is_dialog(self, cover: Extent) -> Bool {
  up_to(@height).count(row => is_under(cover, row)) > @height / 2
}

// A header that floats is stretched up to the top.
fn Model.taken_covers(self) -> List<Extent> {
  @covers.map(cover => cover.extent()).map(cover => {
    hides_some = up_to(@height).any(row => is_under(cover, row))
    floats = F64(cover.top) <= F64(@height) / 20.0 and hides_some and not @is_dialog(cover)
    if floats { Extent(0, cover.bottom) } else { cover }
  })
}

fn Model.open_rows(self) -> List<Int> { @rows_clear_of(@taken_covers()) }

// The rows that hold the reader's place, which they keep behind a dialog.
fn Model.page_rows(self) -> List<Int> {
  if not @open_rows().is_empty() { return @open_rows() }
  @rows_clear_of(@taken_covers().filter(cover => not @is_dialog(cover)))
}

fn Model.first_row(self) -> Int { @page_rows().first() else 0 }
fn Model.last_row(self) -> Int { @page_rows().last() else (@height - 1) }

fn Model.parts(self, block: Block) -> List<Extent> {
  if block.height == 0 { return [] }
  count = @part_times[block.number].size
  tops = up_to(count).map(k => block.top + k * block.height / count)
  up_to(count).map(k => Extent(tops[k], tops.get(k + 1) else block.extent().bottom))
}

// Gives each block its parts, by cutting them off one at a time.
fn Model.divide(edit self) {
  for block in @blocks.filter(block => block.height > 0) {
    var fresh = List<Duration>()
    while fresh.size * (@options.part_height else block.height) < block.height { fresh.push(0s) }
    kept = @part_times[block.number]
    is_misfit = if kept.all(time => time < @options.seen_after) {
      fresh.size != kept.size
    } else {
      fresh.size > 3 * kept.size or block.height < kept.size
    }

    if is_misfit { @part_times[block.number] = fresh }
  }
}

fn Model.unfinished(self, block: Block) -> List<Int> {
  up_to(@parts(block).size).filter(k => @part_times[block.number][k] < @options.seen_after)
}

fn Model.progress(self, number: Int) -> Progress? {
  block = try @block(number)
  total = @parts(block).size
  left = if @unread().has(block) { @unfinished(block).size } else { 0 }
  Progress { finished: total - left, total }
}

fn Model.is_visible(self, extent: Extent) -> Bool { @is_visible_at(@scroll, extent) }

fn Model.is_visible_at(self, scroll: Int, extent: Extent) -> Bool {
  pixels = @open_rows().count(row => extent.top <= scroll + row < extent.bottom)
  if pixels == 0 { return false }
  pixels * 100 / extent.size() >= @options.exposure.item_percent
    or min(pixels * 100 / @open_rows().size, pixels * 200 / @height)
      >= @options.exposure.window_percent
}

fn Model.is_above(self, block: Block) -> Bool {
  top = @scroll + @first_row()
  block.top < top and block.top + block.height <= top
}

fn Model.is_below(self, block: Block) -> Bool {
  bottom = @scroll + @last_row() + 1
  block.top >= bottom and block.top + block.height > bottom
}

fn Model.counts(self) -> UnreadCounts {
  above = @unread().count(block => @is_above(block))
  below = @unread().count(block => @is_below(block))
  UnreadCounts { above, in_view: @unread().size - above - below, below }
}

fn Model.max_scroll(self) -> Int { max(@length - @height, 0) }

// Scrolls down from the top until the position is in the first open row, or the document ends.
fn Model.target_for(self, position: Int) -> Int {
  up_to(@max_scroll()).count(scroll => scroll + @first_row() < position)
}

fn Model.target(self, number: Int?) -> Int? { @target_for((try @block(number)).top) }

fn Model.unfinished_parts(self) -> List<Extent> {
  @unread().flat_map(block => @unfinished(block).map(k => @parts(block)[k]))
}

fn Model.reachable(self) -> List<Extent> {
  @unfinished_parts().filter(extent => @is_visible_at(@target_for(extent.top), extent))
}

fn Model.continue_target(self) -> Int? {
  @target_for((try (@reachable() + @unfinished_parts()).first()).top)
}

fn Model.distance_to_go(self) -> Int? { @target(@clicked).map(target => target - @scroll) }

// Follows the reading line down the window, as the document scrolls from its top to where it is.
fn Model.line_row(self) -> Int {
  var row = @first_row()
  is_any_hidden = @blocks.any(block => block.top > @max_scroll() + @last_row())
  end = if is_any_hidden { @height } else { @last_row() + 1 }
  slide = end - @first_row()
  resting = @first_row() + max(@last_row() - @first_row(), 0) * @options.line_percent / 100
  for scrolled in 1..=min(@scroll, @max_scroll()) {
    if @max_scroll() < slide {
      while (row + 1 - @first_row()) * @max_scroll() <= slide * scrolled { row += 1 }
    } else if row < resting or end - row > @max_scroll() - scrolled {
      row += 1
    }
  }

  row
}

fn Model.highlighted(self) -> Block? {
  if @clicked is not none { return @block(@clicked) }
  remaining = @blocks.filter(block => not @is_above(block))
  reached = remaining.filter(block => block.top <= @scroll + @line_row())
  if not reached.is_empty() { return reached.last() }
  next = try remaining.first()
  if @is_below(next) { none } else { next }
}

fn Model.path(self) -> List<Text> {
  var open = List<Block>()
  for block in @blocks {
    open.retain(outer => outer.level < block.level)
    open.push(block)
    if block == @highlighted() { return open.map(each => each.id()) }
  }

  []
}

fn Model.pass_millisecond(edit self) {
  flying = (@backlog - @options.pace.settle_after).clamp(0ms, 1ms)
  @backlog = max(@backlog - 1ms, 0s)
  @rest_left = max(@rest_left - 1ms, 0s)
  @release_click()
  if not @is_focused or flying == 1ms { return }
  for block in @blocks.filter(block => @parts(block).any(extent => @is_visible(extent))) {
    @times[block.number] += 1ms - flying
    if block.is_read { continue }
    for k, extent in @parts(block) {
      if @is_visible(extent) { @part_times[block.number][k] += 1ms - flying }
    }

    if @unfinished(block).is_empty() {
      _ = @seen.push_unique(block.number)
      _ = @reported.push_unique(block.number)
    }
  }
}

fn Model.release_click(edit self) {
  is_kept = @block(@clicked) is some(block)
    and (@rest_left > 0s
      or @target(@clicked) == @scroll
      or not (@is_above(block) or @is_below(block)))

  if not is_kept {
    @clicked = none
    @rest_left = 0s
  }
}

fn Model.start_rest(edit self) {
  rests = @options.jump
  @rest_left = if @distance_to_go() == 0 { rests.rest_at_target } else { rests.rest_elsewhere }
}

fn Model.scroll_to(edit self, scroll: Int) -> Event {
  if @height > 0 {
    added = @options.pace.time_per_window * (scroll - @scroll).abs() / @height
    @backlog = min(@backlog + added, @options.pace.settle_after * 2)
  }

  if scroll != @scroll and @rest_left == 0s { @clicked = none }
  @scroll = scroll
  :scrolled(scroll)
}

fn Model.put(edit self, block: Block) {
  @blocks.retain(other => other.number != block.number)
  @blocks.push(block)
  @blocks.sort_by(other => other.top)
  @length = max(@length, block.top)
}

fn Model.divider(self) -> Divider? {
  block = try @block(@below_divider.first())
  Divider { item_id: block.id(), position: block.top }
}

fn Model.is_known(self, block: Block) -> Bool { @layouts.any(numbers => numbers.has(block.number)) }

fn Model.is_arrival(self, block: Block) -> Bool {
  index = @blocks.find(block) else return false
  known = @blocks.filter(other => @is_known(other))
  not @is_known(block) and known.all(other => @blocks[..index].has(other))
}

fn Model.place_divider(edit self) {
  if @anchor is none { @anchor = @unread().first()?.number }
  numbers: List<Int> = @blocks.map(block => Int(block.number))
  arrival = @blocks.find_where(block => @is_arrival(block) and @unread().has(block))
  @layouts.push(numbers)
  anchor = @anchor else return

  // It's placed as if no later arrival had ever taken it.
  owner = @were_below.find_where(group => group.any(number => numbers.has(number)))
  group: List<Int> = if owner is some(index) { @were_below[index] } else { [] }
  survivor = @below_divider.first_where(number => numbers.has(number) and group.has(number))
  stand_in = numbers.find_where(number => {
    number == survivor or (group.has(number) and not @below_divider.has(number))
  })

  first = numbers.find(anchor) else stand_in else arrival else numbers.size
  @below_divider = numbers[first..]
  for edit each in @were_below { each.retain(number => not numbers.has(number)) }
  if numbers.has(anchor) {
    @were_below[0].extend(@below_divider)
  } else if owner is some(index) {
    @were_below[index].extend(@below_divider)
  } else if arrival is not none {
    @were_below.push(@below_divider)
  }
}

// Takes a step, and returns the event that tells the tracker of it.
fn Model.perform(edit self, step: Step) -> Event {
  distance = @distance_to_go()
  event: Event = match step {
    :scroll(to) => @scroll_to(to - 1)
    :arrive => @scroll_to(@target(@clicked) else @scroll)
    :continue_reading => @scroll_to(@continue_target() else @scroll)
    :resize(height) => {
      @height = height
      :resized(height)
    }
    :enlarge(extra) => {
      @height = 18 + extra
      :resized(@height)
    }
    :cover(covers) => {
      @covers = covers
      :covered(covers.map(cover => cover.extent()))
    }
    :put(block) => {
      @put(block)
      :laid_out(@layout(), @scroll)
    }
    :delete(number) => {
      @blocks.retain(block => block.number != number)
      :laid_out(@layout(), @scroll)
    }
    :rewrite(number) => {
      if @block(number) is not none {
        @part_times[number] = []
        @seen.retain(other => other != number)
      }

      :edited("{number}")
    }
    :reload(blocks, length, scroll) => {
      @blocks = []
      @length = length
      @scroll = scroll
      for block in blocks { @put(block) }
      :laid_out(@layout(), @scroll)
    }
    :focus(is_focused) => {
      @is_focused = is_focused
      if is_focused { :focused } else { :blurred }
    }
    :click(number) => {
      if @block(number) is not none {
        @clicked = number
        @start_rest()
      }

      :clicked("{number}")
    }
    :interrupt => {
      @rest_left = 0s
      :interrupted
    }
    :new_visit => {
      @anchor = none
      @below_divider = []
      @were_below = [[]]
      @layouts = []
      :new_visit
    }
    :wait => :tick
  }

  if @rest_left > 0s and @distance_to_go() != distance { @start_rest() }
  @release_click()
  @divide()
  @place_divider()
  event
}

// Each step comes after a pause of that many milliseconds.
test "the tracker agrees with the model" (start: Start, steps: List<(Small, Step)>) {
  var tracker = start.tracker(), model = start.model(), now = at(0s)
  for (pause, step) in steps {
    unreported = model.unread().filter(block => not model.reported.has(block.number))
    for _ in 0..pause { model.pass_millisecond() }
    now += pause * 1ms
    place = tracker.update(model.perform(step), now)

    newly_seen = unreported.filter(block => model.reported.has(block.number))
    expect place.newly_seen == newly_seen.map(block => block.id())
    for number, time in model.times {
      expect tracker.visible_time("{number}") == time
      expect tracker.has_seen("{number}") == model.reported.has(number)
      expect tracker.progress("{number}") == model.progress(number)
      expect tracker.scroll_target("{number}") == model.target(number)
    }

    expect place.highlighted == model.highlighted().map(block => block.id())
    expect place.path == model.path()
    expect place.is_flying == (model.backlog > model.options.pace.settle_after)
    expect place.unread == model.counts()
    expect place.divider == model.divider()
    expect tracker.continue_target() == model.continue_target()
    expect tracker.divider_target() == model.target(model.below_divider.first())
  }
}

test "polling changes nothing, and finds nothing before the time to wake" (
  start: Start,
  steps: List<(Small, Step)>,
) {
  var quiet = start.tracker(), polled = start.tracker(), model = start.model(), now = at(0s)
  var latest = polled.update(:tick, now)
  for (pause, step) in steps {
    var seen = List<Text>()
    for _ in 0..pause {
      now += 1ms
      next = polled.update(:tick, now)
      is_due = latest.wake_at is some(time) and time <= now
      expect is_due or next == Place { ..latest, newly_seen: [] }
      seen.extend(next.newly_seen)
      latest = next
    }

    event = model.perform(step)
    latest = polled.update(event, now)
    place = quiet.update(event, now)
    expect place.newly_seen.sorted() == seen.sorted()
    expect latest == Place { ..place, newly_seen: [] }
  }
}

test "pressing continue again and again reads all that can be reached" (start: Start) {
  var tracker = start.tracker(), model = start.model(), now = at(0s)
  _ = tracker.update(model.perform(:focus(true)), now)
  while not model.reachable().is_empty() {
    left = parts_left(tracker)
    target = tracker.continue_target() else panic("there's something to read")
    _ = tracker.update(model.scroll_to(target), now)
    for _ in 0..(model.options.pace.settle_after + model.options.seen_after).ms() {
      model.pass_millisecond()
      now += 1ms
    }

    _ = tracker.update(:tick, now)
    expect parts_left(tracker) < left
  }
}

test "after any visit, pressing continue finishes a part" (
  start: Start,
  steps: List<(Small, Step)>,
) {
  var tracker = start.tracker(), model = start.model(), now = at(0s)
  for (pause, step) in steps {
    for _ in 0..pause { model.pass_millisecond() }
    now += pause * 1ms
    _ = tracker.update(model.perform(step), now)
    if model.reachable().is_empty() { continue }

    var pressed = copy tracker
    _ = pressed.update(:focused, now)
    _ = pressed.update(:scrolled(tracker.continue_target() else panic("there's more to read")), now)
    _ = pressed.update(:tick, now + model.options.pace.settle_after + model.options.seen_after)
    expect parts_left(pressed) < parts_left(tracker)
  }
}

fn parts_left(tracker: Tracker) -> Int {
  up_to(8).filter_map(number => tracker.progress("{number}")).sum(bar => bar.total - bar.finished)
}
