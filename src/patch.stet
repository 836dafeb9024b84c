// Patches, and the spots where they lie.

pub const max_quilt_size = 8
pub const max_spot_count = max_quilt_size * max_quilt_size

pub type Color = red | yellow | blue

pub table Side | across: Int | down: Int {
  top          | 0           | -1
  right        | 1           | 0
  bottom       | 0           | 1
  left         | -1          | 0
}

pub table Side.opposite(self) -> Side {
  :top    => :bottom
  :right  => :left
  :bottom => :top
  :left   => :right
}

// The colors of a patch's edges while it's upright.
pub data Patch { top: Color, right: Color, bottom: Color, left: Color }

// The two ways that a patch can lie. Turning it halfway around swaps its opposite edges.
pub type Lie = upright | turned

pub fn Patch.color_at(self, side: Side, lie: Lie) -> Color {
  match if lie is :turned { side.opposite() } else { side } {
    :top => @top
    :right => @right
    :bottom => @bottom
    :left => @left
  }
}

pub type Coordinate = Int where 0 <= it < max_quilt_size

// A spot is written as its column's letter and its row's number, so A1 is at the top left.
pub data Spot { column: Coordinate, row: Coordinate }

pub Spot is Shown {
  fn text(self) -> Text { "{column_letter(@column)}{@row + 1}" }
}

pub fn column_letter(column: Coordinate) -> Char { Char(u8('A' + column)) }

pub fn parse_spot(word: Str) -> Spot? {
  [letter, digit] = word.bytes else return none
  column = try Coordinate.of(Int(letter.lower_ascii()) - 'a')
  row = try Coordinate.of(Int(digit) - '1')
  Spot { column, row }
}

pub fn Spot.neighbor(self, side: Side) -> Spot? {
  Spot {
    column: try Coordinate.of(@column + side.across),
    row: try Coordinate.of(@row + side.down),
  }
}

// A statement that the patch at a spot lies a certain way, such as "C3 is turned".
pub data Pose { spot: Spot, lie: Lie }

pub fn Pose.flipped(self) -> Pose {
  Pose { spot: @spot, lie: if @lie is :upright { :turned } else { :upright } }
}

expect parse_spot("c2") == Spot { column: 2, row: 1 }
expect parse_spot(each("", "a", "a0", "a9", "i1", "1a", "a11", "é")) is none

test "a spot reads back as it's written" (spot: Spot) { expect parse_spot("{spot}") == spot }
