// Draws the family tree, either with names or as a map that has one column for each generation.
import extra/tui { Frame, Style }
import ./ceremony { Ceremony }
import ./family { Family, Member }
import ./hall { Hall }
import ./palette
import ./seating { Direction }

// `fork` is the column, within a generation, from which the branches to the next one hang.
pub table Zoom | width: Int | fork: Int {
  map          | 1          | 0
  names        | 8          | 6
}

// As much of the tree as fits, how many laughs that leaves out, and the sides that they're beyond.
pub data Excerpt { frame: Frame, out_of_view: Size, sides_with_more: Set<Direction> }

// Draws as much of the tree as fits in `size`, around the selected laugh. Each laugh has the color
// of the part in which it began, and the selected one's ancestors are bold.
pub fn draw(
  ceremony: Ceremony,
  hall: Hall,
  family: Family,
  selected: Size,
  zoom: Zoom,
  size: (Int, Int),
) -> Excerpt {
  var frame = Frame.new(size), out_of_view = 0, sides_with_more = Set<Direction>()
  focus = family.members[selected]
  left =
    scroll(focus.generation * zoom.width, family.generation_count() * zoom.width, frame.columns)
  top = scroll(focus.lane, family.lane_count(), frame.rows)
  ancestry = family.line_to(selected)
  for index, member in family.members {
    laugh = hall.laughs[index]
    (x, y) = (member.generation * zoom.width - left, member.lane - top)
    kind = ceremony.part_at(laugh.began).kind
    style = Style { color: palette.color_of(kind), bold: ancestry.has(index) }
    if not member.children.is_empty() { frame.put(x, y, "─".repeat(zoom.width), style) }
    draw_fork(edit frame, family, member, x + zoom.fork, top, style)
    if zoom is :names and member.parent is not none { frame.put(x - 1, y, "─", style) }

    is_crack = hall.is_crack(index)
    label = match zoom {
      :names => hall.seating.guests[laugh.seat].name
      :map => if is_crack { "★" } else { "•" }
    }

    sides = Direction.all.filter(side => is_past_edge(frame, side, x, y, label.char_count()))
    if not sides.is_empty() {
      out_of_view += 1
      sides_with_more.extend(sides)
    } else if zoom is :names or member.children.size < 2 or index == selected or is_crack {
      // On the map, a fork stands for its laugh unless that's selected or a crack.
      frame.put(x, y, label, Style { ..style, reverse: index == selected })
    }
  }

  Excerpt { frame, out_of_view, sides_with_more }
}

// True if any part of a label at (x, y) is beyond that side of the frame.
fn is_past_edge(frame: Frame, side: Direction, x: Int, y: Int, width: Size) -> Bool {
  match side {
    :left => x < 0
    :right => x + width > frame.columns
    :up => y < 0
    :down => y >= frame.rows
  }
}

// The first position to show, so that `focus` is as near the middle as the ends allow.
fn scroll(focus: Int, total: Int, visible: Int) -> Int {
  // The focus is in view, and nothing is scrolled out of view while there's room for it.
  claim if 0 <= focus < total and visible > 0 { result <= focus < result + visible }
  claim result == 0 or 0 < result <= total - visible

  (focus - visible / 2).clamp(0, max(total - visible, 0))
}

fn draw_fork(edit frame: Frame, family: Family, member: Member, x: Int, top: Int, style: Style) {
  if member.children.size < 2 { return }
  lanes = member.children.map(child => family.members[child].lane)
  last = lanes[lanes.size - 1]
  frame.put(x, member.lane - top, "┬", style)
  for lane in member.lane + 1..last {
    frame.put(x, lane - top, if lanes.has(lane) { "├" } else { "│" }, style)
  }

  frame.put(x, last - top, "└", style)
}
