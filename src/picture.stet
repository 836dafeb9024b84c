// Draws the quilt and the tray in plain text. A patch is five characters wide and three lines high,
// with a letter on each edge, and ^ or v for upright or turned:
//
//     .-r-.                 ##R##
//     y ^ b  is loose, and  Y ^ B  is sewn in the thread #.
//     '-b-'                 ##B##
import arrays
import ./game { Game, Tray }
import ./layout { Layout, Thread }
import ./patch { Lie, Patch, Side, Spot }

const thread_marks: [Str; game.max_seats] = ["#", "%", "@", "="]
const margin = "   "
const gap = "  "

type Tile = [Text; 3]

pub fn thread_mark(thread: Thread) -> Str { thread_marks[thread] }

pub fn draw_quilt(layout: Layout, size: game.QuiltSize) -> Text {
  letters = List.filled_by(size, column => "  {patch.column_letter(column)}  ")
  var lines: List<Text> = [(margin + letters.join(gap)).trim_end()]
  for row in 0..size {
    tiles = List.filled_by(size, column => tile_at(layout, Spot { column, row }))
    lines.append(side_by_side(tiles, " {row + 1} "))
  }

  lines.join("\n")
}

pub fn draw_tray(tray: Tray) -> Text {
  numbers = List.filled_by(tray.size, slot => "  {slot + 1}  ")
  heading = "Tray" + numbers.join(gap)[1..].trim_end()
  tiles = tray.map(each => patch_tile(each, :upright, none))
  "{heading}\n{side_by_side(tiles, margin).join("\n")}"
}

// The label goes in the margin of the middle line.
fn side_by_side(tiles: [Tile], label: Str) -> List<Text> {
  List.filled_by(3, line => {
    start = if line == 1 { label } else { margin }
    (start + tiles.map(tile => tile[line]).join(gap)).trim_end()
  })
}

fn tile_at(layout: Layout, spot: Spot) -> Tile {
  found = layout.patches.get(spot) else return ["     ", "  .  ", "     "]
  patch_tile(found, layout.pose_at(spot).lie, layout.sewn.get(spot))
}

fn patch_tile(shown: Patch, lie: Lie, owner: Thread?) -> Tile {
  [top, right, bottom, left] = arrays.map(
    [Side.top, Side.right, Side.bottom, Side.left],
    side => letter(shown.color_at(side, lie), is_sewn: owner is not none),
  )
  middle = "{left} {if lie is :upright { "^" } else { "v" }} {right}"
  thread = owner else return [".-{top}-.", middle, "'-{bottom}-'"]
  stitches = thread_mark(thread).repeat(2)
  ["{stitches}{top}{stitches}", middle, "{stitches}{bottom}{stitches}"]
}

fn letter(color: patch.Color, is_sewn: Bool) -> Text {
  initial = color.name[..1]
  if is_sewn { initial.upper_ascii() } else { initial }
}
