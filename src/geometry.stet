// Positions along the direction of scrolling, in whole units such as pixels or terminal rows.

// Every whole number up to this is exact in a float, which is how browsers measure.
const max_position = 1 << 53

pub type Position = Int where -max_position <= it <= max_position
pub type Length = Int where 0 <= it <= max_position
pub type Percent = Int where 0 <= it <= 100

// Runs from top up to, but not including, bottom.
pub data Extent { top: Position, bottom: Position } where top <= bottom

pub fn Extent.new(top: Position, bottom: Position) -> Extent {
  require top <= bottom

  Extent { top, bottom }
}

pub fn Extent.size(self) -> Int { @bottom - @top }
