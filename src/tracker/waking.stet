// When the caller next has to report the time, so that it needn't poll.
part of reading

fn Tracker.wake_at(self) -> MonotonicTime? {
  claim @wakes_in_time(result)

  reading_from = max(@now, @pace.reading_from())
  var times: List<MonotonicTime> = [reading_from]
  if @jump is some(clicked) { times.push(clicked.ends_at) }
  if @is_focused {
    in_view = @items.in_view(@viewport)
    for done, index in in_view {
      invariant every time in times {
        time <= @now or time == MonotonicTime.distant_future() or @changes_by(time)
      }

      invariant every at in in_view[..done] {
        every time: MonotonicTime {
          if @progresses_by(@items.all[at], time) {
            any each in times { @now < each <= time }
          }
        }
      }

      remaining =
        @ledger.time_to_progress(@items.all[index], @viewport, @options.exposure) else continue
      times.push(reading_from + remaining)
    }
  }

  prove every time: MonotonicTime {
    if @changes_by(time) {
      any each in times { @now < each <= time }
    }
  }

  times.filter(time => time > @now).min()
}

// Whether this is the first time at which waiting changes anything, or else the end of the clock.
spec fn Tracker.wakes_in_time(self, wake_at: MonotonicTime?) -> Bool {
  wake = wake_at else return every time: MonotonicTime { not @changes_by(time) }
  wake > @now
    and (@changes_by(wake) or wake == MonotonicTime.distant_future())
    and every time: MonotonicTime { time >= wake or not @changes_by(time) }
}

// Whether waiting until then would end the flying or a jump, or finish a part of an unread item.
spec fn Tracker.changes_by(self, time: MonotonicTime) -> Bool {
  if 0s < @pace.flying_time(@now) <= time - @now { return true }
  if @jump is some(clicked) and @now < clicked.ends_at <= time { return true }
  any item in @items.all { @progresses_by(item, time) }
}

spec fn Tracker.progresses_by(self, item: Item, time: MonotonicTime) -> Bool {
  opaque

  @reading_time(time) > 0s and any k: Int {
    @shows_part(item, k)
      and @ledger.is_unfinished_part(item, k)
      and @ledger.part_time(item.id, k) + @reading_time(time) >= @options.seen_after
  }
}
