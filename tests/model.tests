// Runs generated visits through the tracker and through a model, which looks at every pixel of
// every item in every millisecond. The world is tiny so that things often coincide.
import reading {
  Event, Extent, Item, JumpOptions, Layout, Options, PaceOptions, Place, Section, Tracker,
  UnreadCounts, Window,
}
import ./helpers { at }

type Small = Int where 0 <= it <= 7

// Each block is both an item and a section.
data Block { number: Small, top: Small, height: Small, is_read: Bool }

type Step =
  | scroll(Small)
  | resize(Small)
  | cover(Small, Small)
  | put(Block)
  | delete(Small)
  | focus(Bool)
  | click(Small)
  | interrupt
  | new_visit
  | wait

const options = Options {
  seen_after: 5ms,
  pace: PaceOptions { time_per_window: 8ms, settle_after: 2ms },
  jump: JumpOptions { rest_at_target: 2ms, rest_elsewhere: 6ms },
}

data Model {
  blocks: List<Block> = [],
  scroll: Int = 0,
  height: Int = 4,
  cover: (Int, Int) = (0, 0),
  is_focused: Bool = true,
  backlog: Duration = 0s,
  times: List<Duration> = List.filled(8, 0s),
  seen: List<Int> = [],
  anchor: Int? = none,
}

fn Model.layout(self) -> Layout {
  items = @blocks.map(block => {
    extent = Extent(block.top, block.top + block.height)
    Item { id: "{block.number}", extent, is_read: block.is_read }
  })

  Layout(10, items.map(item => Section { id: item.id, extent: item.extent }), items)
}

fn Model.unread(self) -> List<Block> {
  @blocks.filter(block => not block.is_read and not @seen.has(block.number))
}

fn Model.open_rows(self) -> List<Int> {
  List.filled_by(@height, row => row).filter(row => row < @cover.0 or row >= @cover.1)
}

fn Model.pass_millisecond(edit self) {
  flying = (@backlog - 2ms).clamp(0ms, 1ms)
  @backlog = max(@backlog - 1ms, 0s)
  if not @is_focused { return }
  for block in copy @blocks {
    pixels = @open_rows().count(row => block.top <= @scroll + row < block.top + block.height)
    if pixels > 0 and (pixels * 2 >= block.height or pixels * 10 >= @height * 3) and flying < 1ms {
      @times[block.number] += 1ms - flying
      if @times[block.number] >= 5ms and not block.is_read { _ = @seen.push_unique(block.number) }
    }
  }
}

fn Model.counts(self) -> UnreadCounts {
  top = @scroll + (@open_rows().first() else 0)
  bottom = @scroll + (@open_rows().last() else (@height - 1)) + 1
  above = @unread().count(block => block.top < top and block.top + block.height <= top)
  below = @unread().count(block => block.top >= bottom and block.top + block.height > bottom)
  UnreadCounts { above, in_view: @unread().size - above - below, below }
}

// Takes a step, and returns the event that tells the tracker of it.
fn Model.perform(edit self, step: Step) -> Event {
  event: Event = match step {
    :scroll(to) => {
      if @height > 0 {
        @backlog = min(@backlog + 8ms * (to - 1 - @scroll).abs() / @height, 4ms)
      }

      @scroll = to - 1
      :scrolled(@scroll)
    }
    :resize(height) => {
      @height = height
      :resized(height)
    }
    :cover(top, size) => {
      @cover = (top, top + size)
      :covered([Extent(top, top + size)])
    }
    :put(block) => {
      @blocks.retain(other => other.number != block.number)
      @blocks.push(block)
      @blocks.sort_by(other => other.top)
      :laid_out(@layout(), @scroll)
    }
    :delete(number) => {
      @blocks.retain(block => block.number != number)
      :laid_out(@layout(), @scroll)
    }
    :focus(is_focused) => {
      @is_focused = is_focused
      if is_focused { :focused } else { :blurred }
    }
    :click(number) => :clicked("{number}")
    :interrupt => :interrupted
    :new_visit => {
      @anchor = none
      :new_visit
    }
    :wait => :tick
  }

  if @anchor is none { @anchor = @unread().first()?.number }
  event
}

fn open_empty() -> Tracker {
  Tracker(Layout(10), Window { height: 4, is_focused: true }, at(0s), options)
}

// Each step comes after a pause of that many milliseconds.
fn script(blocks: [Block], steps: [(Small, Step)]) -> List<(Small, Step)> {
  var all = List<(Small, Step)>()
  for block in blocks { all.push((0, :put(block))) }
  all.extend(steps)
  all
}

test "the tracker agrees with the model" (blocks: List<Block>, steps: List<(Small, Step)>) {
  var tracker = open_empty(), model = Model {}, now = at(0s)
  for (pause, step) in script(blocks, steps) {
    seen_before = model.seen.size
    for _ in 0..pause { model.pass_millisecond() }
    now += pause * 1ms
    place = tracker.update(model.perform(step), now)

    newly_seen = model.seen[seen_before..].map(number => "{number}")
    expect place.newly_seen.sorted() == newly_seen.sorted()
    for number, time in model.times { expect tracker.visible_time("{number}") == time }
    expect place.is_flying == (model.backlog > 2ms)
    expect place.unread == model.counts()
    if model.anchor is none { expect place.divider is none }
    if model.blocks.first_where(block => block.number == model.anchor) is some(block) {
      expect place.divider?.item_id == "{block.number}" and place.divider?.position == block.top
    }
  }
}

test "polling changes nothing, and finds nothing before the time to wake" (
  blocks: List<Block>,
  steps: List<(Small, Step)>,
) {
  var quiet = open_empty(), polled = open_empty(), model = Model {}, now = at(0s)
  var latest = polled.update(:tick, now)
  for (pause, step) in script(blocks, steps) {
    var seen = List<Text>()
    for _ in 0..pause {
      now += 1ms
      next = polled.update(:tick, now)
      is_due = latest.wake_at is some(time) and time <= now
      expect is_due or next == Place { ..latest, newly_seen: [] }
      seen.extend(next.newly_seen)
      latest = next
    }

    event = model.perform(step)
    latest = polled.update(event, now)
    place = quiet.update(event, now)
    expect place.newly_seen.sorted() == seen.sorted()
    expect latest == Place { ..place, newly_seen: [] }
  }
}
