// Short ways to write patches and spots in tests.
import ./patch { Color, Patch, Pose, Spot }

pub fn at(word: Str) -> Spot { patch.parse_spot(word) else panic("not a spot") }

pub fn upright(word: Str) -> Pose { Pose { spot: at(word), lie: :upright } }
pub fn turned(word: Str) -> Pose { Pose { spot: at(word), lie: :turned } }

// Takes the colors' first letters, clockwise from the top.
pub fn edges(letters: Str) -> Patch {
  [top, right, bottom, left] = letters.bytes.map(color_of) else panic("not four letters")
  Patch { top, right, bottom, left }
}

fn color_of(letter: u8) -> Color {
  Color.all.first_where(color => color.name[0] == letter) else panic("not a color")
}
