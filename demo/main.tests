import system { FakeLog, FakeStdout }

test "the demo tells the whole visit" {
  var stdout = FakeStdout.new()
  code = with Console = edit stdout, Log = FakeLog.new() { main() }
  expect code == 0
  expect stdout.out.utf8_lossy().trim_end() == """
    Opens the thread
        Monday            | 0 unread above, 26 below  | divider above m3
    Reads for a second
        Monday            | 0 unread above, 26 below  | divider above m3
        seen: m3 m4
    Scrolls a little
        Monday            | 0 unread above, 25 below  | divider above m3
    Goes to another window
        Monday            | 0 unread above, 25 below  | divider above m3
    Comes back ten minutes later
        Monday            | 0 unread above, 25 below  | divider above m3
    Reads on, and clicks Evening
        Tuesday > Evening | 0 unread above, 25 below  | divider above m3
        seen: m5
    The jump passes Morning (flying past)
        Tuesday > Evening | 8 unread above, 13 below  | divider above m3
    The jump lands (flying past)
        Tuesday > Evening | 21 unread above, 0 below  | divider above m3
    Reads, and scrolls up
        Tuesday > Evening | 20 unread above, 0 below  | divider above m3
        seen: m27 m28 m29 m30
    Scrolls to the very end
        Today             | 21 unread above, 0 below  | divider above m3
    Begins a new visit
        Today             | 21 unread above, 0 below  | divider above m6
    """
}
