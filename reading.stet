// Follows a reader's place in a long document or a message thread.
//
// Describe the document as a Layout, make a Tracker, and pass each Event to `update`, which returns
// the Place to draw. The tracker reads no clock and draws nothing.
//
// This file has the types that a caller passes in and gets back. The Tracker is in src/tracker/,
// and `stet doc reading.stet` lists its methods along with every type's fields.

pub module

import ./src/geometry
import ./src/items { Items }
import ./src/ledger { Ledger }
import ./src/outline { Outline }
import ./src/pace { Pace }
import ./src/parts { Parts }
import ./src/unread { Unread }
import ./src/viewport { Viewport }
import ./src/visit { Visit }

part src/tracker/state, src/tracker/update, src/tracker/time, src/tracker/jump
part src/tracker/waking, src/tracker/targets, src/tracker/onward, src/proofs/added_time

pub type Position = geometry.Position
pub type Length = geometry.Length
pub type Percent = geometry.Percent
pub type Extent = geometry.Extent
pub type LayoutError = geometry.LayoutError
pub type Section = outline.Section
pub type Item = items.Item
pub type Exposure = items.Exposure
pub type PartHeight = parts.PartHeight
pub type Progress = ledger.Progress
pub type PaceOptions = pace.PaceOptions
pub type UnreadCounts = unread.UnreadCounts
pub type Divider = visit.Divider

// Where everything is, measured from the top of the document.
pub type Layout { outline: Outline, items: Items }

// The length is all that scrolls, including any padding. Both lists go from the top down.
pub fn Layout.new(length: Length, sections: [Section] = [], take items: List<Item> = []) -> Layout
    fails LayoutError {
  claim never panics
  claim terminates
  claim if succeeds {
    result.items.all == old items
      and result.outline.length == length
      and result.outline.lists(sections)
  }

  Layout { outline: Outline(length, sections), items: Items(length, items) }
}

// The window as it is when tracking starts.
pub data Window {
  height: Length,
  is_focused: Bool,
  scroll: Position = 0,
  // Headers, keyboards, dialogs and so on, measured from the window's top edge.
  covers: List<Extent> = [],
}

pub data Options {
  // How far down the uncovered part of the window a heading becomes current.
  line_percent: Percent = 25,
  // An item that's taller than this is divided into parts, 1000 at most, and is only seen once
  // they're all finished. Without it, each item is one part.
  part_height: PartHeight? = none,
  // How much of a part has to show for it to be visible.
  exposure: Exposure = Exposure {},
  // The visible time that finishes a part. It needn't come all at once.
  seen_after: Duration = 1s,
  // How fast is too fast to read.
  pace: PaceOptions = PaceOptions {},
  // When the jump to a clicked entry is over.
  jump: JumpOptions = JumpOptions {},
} where seen_after > 0s

// How long the window has to be still for a jump to be over.
pub data JumpOptions {
  rest_at_target: Duration = 250ms,
  // This is longer, since a pause short of the target is usually a busy page.
  rest_elsewhere: Duration = 1s,
} where rest_at_target > 0s and rest_elsewhere > 0s

pub type Event =
  // The position in the document of the window's top edge.
  | scrolled(Position)
  // The window's new height.
  | resized(Length)
  // All that now covers the window, measured from its top edge. A header that starts within a
  // twentieth of the window's height of that edge is taken to reach it.
  | covered(List<Extent>)
  // A new layout, and the scroll position in it. That isn't taken for scrolling, so loading older
  // messages above the reader doesn't interrupt them.
  | laid_out(Layout, Position)
  // The id of an item that was edited, and has to be read from the start. Report any new layout
  // first.
  | edited(Text)
  | focused
  // The window lost focus or was hidden, or the device is about to sleep.
  | blurred
  // The id of a contents entry. Report this first, and then scroll to its `scroll_target`.
  | clicked(Text)
  // The reader took over the scrolling, by a wheel, a scrollbar, a touch or a key. That ends a
  // jump.
  | interrupted
  // The reader has come back, so the divider moves to the first item that's still unread.
  | new_visit
  // Only time has passed.
  | tick

// What to draw.
pub data Place {
  // The contents entry to highlight.
  highlighted: Text?,
  // The entries to keep expanded: those that hold it, outermost first, and then the entry itself.
  path: List<Text>,
  // The items that have become seen since the last update, from the top down. Each comes only once,
  // even if it's edited and read again.
  newly_seen: List<Text>,
  unread: UnreadCounts,
  // It stays above the same item for the whole visit, even once that has been seen.
  divider: Divider?,
  // Whether the reader is scrolling too fast to read.
  is_flying: Bool,
  // When to report a `tick` if nothing else happens first, or none if time can change nothing.
  wake_at: MonotonicTime?,
}
