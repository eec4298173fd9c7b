import reading { Extent, Item, Layout }
import ./helpers { at, open, thread, up_to }

test "the divider's target puts it below the header, or as near as the document goes" {
  (first_unread, target) = each((0, 0), (5, 460), (19, 1600))
  var tracker = open(thread(up_to(20), first_unread))
  _ = tracker.update(:covered([Extent(0, 40)]), at(0s))
  expect tracker.divider_target() == target
}

test "the divider's target follows a stand-in, and goes when the divider does" {
  var tracker = open(thread(up_to(20), first_unread: 5))
  _ = tracker.update(:laid_out(thread([0, 1, 6, 7, 8, 9, 10]), 0), at(0s))
  expect tracker.divider_target() == 200
  _ = tracker.update(:laid_out(thread([0, 1]), 0), at(0s))
  expect tracker.divider_target() is none
}
