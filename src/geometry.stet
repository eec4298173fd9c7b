// Positions along the direction of scrolling, in whole units such as pixels or terminal rows.

// Every whole number up to this is exact in a float, which is how browsers measure.
const max_position = 1 << 53

pub type Position = Int where -max_position <= it <= max_position
pub type Length = Int where 0 <= it <= max_position
pub type Percent = Int where 0 <= it <= 100

// Runs from top up to, but not including, bottom.
pub data Extent { top: Position, bottom: Position } where top <= bottom

pub fn Extent.new(top: Position, bottom: Position) -> Extent {
  require top <= bottom

  Extent { top, bottom }
}

pub fn Extent.size(self) -> Int { @bottom - @top }

pub spec fn Extent.has(self, position: Int) -> Bool { @top <= position < @bottom }

// Why a list of sections or items was refused. Each case holds the id of the one at fault.
pub type LayoutError = duplicate_id(Text) | out_of_order(Text) | past_end(Text)

LayoutError is Shown {
  fn text(self) -> Text {
    match self {
      :duplicate_id(id) => "the id \"{id}\" is used twice"
      :out_of_order(id) => "\"{id}\" starts above the one that's listed before it"
      :past_end(id) => "\"{id}\" starts past the end of the document"
    }
  }
}

// Only tops are checked. Bottoms may overlap what follows, or the document's end, since rounding
// and negative margins cause that on real pages.
pub fn check_top(id: Str, top: Position, previous_top: Position?, length: Length) {
  if previous_top is some(previous) and top < previous { fail LayoutError.out_of_order(id) }
  if top > length { fail LayoutError.past_end(id) }
}
