// Draws the quilt and the tray in plain text. A patch is five characters wide and three lines high,
// with a letter on each edge, and ^ or v for upright or turned:
//
//     .-r-.                 ##R##
//     y ^ b  is loose, and  Y ^ B  is sewn in the thread #.
//     '-b-'                 ##B##
import ./game { Tray }
import ./layout { Layout, Thread }
import ./patch { Color, Lie, Patch, Spot }

const thread_marks: [Str; game.max_seats] = ["#", "%", "@", "="]
const margin = "   "
const gap = "  "

// With `:color`, each edge's letter gets a background in its color, by ANSI escape codes.
pub type Style = plain | color

type Tile = [Text; 3]

table ansi_background(color: Color) -> Str {
  :red    => "97;41"
  :yellow => "30;43"
  :blue   => "97;44"
}

pub fn thread_mark(thread: Thread) -> Str { thread_marks[thread] }

pub fn draw_quilt(layout: Layout, size: game.QuiltSize, style: Style) -> Text {
  letters = List.filled_by(size, column => "  {patch.column_letter(column)}  ")
  var lines: List<Text> = [(margin + letters.join(gap)).trim_end()]
  for row in 0..size {
    tiles = List.filled_by(size, column => tile_at(layout, Spot { column, row }, style))
    lines.append(side_by_side(tiles, " {row + 1} "))
  }

  lines.join("\n")
}

pub fn draw_tray(tray: Tray, style: Style) -> Text {
  numbers = List.filled_by(tray.size, slot => "  {slot + 1}  ")
  heading = "Tray" + numbers.join(gap)[1..].trim_end()
  tiles = tray.map(each => patch_tile(each, :upright, none, style))
  "{heading}\n{side_by_side(tiles, margin).join("\n")}"
}

// The label goes in the margin of the middle line.
fn side_by_side(tiles: [Tile], label: Str) -> List<Text> {
  List.filled_by(3, line => {
    start = if line == 1 { label } else { margin }
    (start + tiles.map(tile => tile[line]).join(gap)).trim_end()
  })
}

fn tile_at(layout: Layout, spot: Spot, style: Style) -> Tile {
  found = layout.patches.get(spot) else return ["     ", "  .  ", "     "]
  patch_tile(found, layout.pose_at(spot).lie, layout.sewn.get(spot), style)
}

fn patch_tile(shown: Patch, lie: Lie, owner: Thread?, style: Style) -> Tile {
  is_sewn = owner is not none
  top = letter(shown.color_at(:top, lie), is_sewn, style)
  right = letter(shown.color_at(:right, lie), is_sewn, style)
  bottom = letter(shown.color_at(:bottom, lie), is_sewn, style)
  left = letter(shown.color_at(:left, lie), is_sewn, style)
  middle = "{left} {if lie is :upright { "^" } else { "v" }} {right}"
  thread = owner else return [".-{top}-.", middle, "'-{bottom}-'"]
  stitches = thread_mark(thread).repeat(2)
  ["{stitches}{top}{stitches}", middle, "{stitches}{bottom}{stitches}"]
}

fn letter(color: Color, is_sewn: Bool, style: Style) -> Text {
  initial: Text = if is_sewn { color.name[..1].upper_ascii() } else { color.name[..1] }
  match style {
    :plain => initial
    :color => "\u{1b}[{ansi_background(color)}m{initial}\u{1b}[0m"
  }
}
