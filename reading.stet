// Follows a reader's place in a long document or a message thread.

pub module

import ./src/geometry

pub type Position = geometry.Position
pub type Length = geometry.Length
pub type Percent = geometry.Percent
pub type Extent = geometry.Extent
