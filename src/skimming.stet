// On a fine grid, each position is nearly the same as its neighbors, so a search that steps back a
// cell at a time gets nowhere. Skimming makes quick tries all over the room instead, and never
// steps back. These are its guesses at what's worth a try. They may be wrong, so they rule nothing
// out.

import random { Rng }
import ./catalogs { Object }
import ./geometry { Direction, Rect }
import ./layouts { Layout, Position }
import ./rooms { Room }
import ./surveys { Survey }

// How many cells an object has to move before it makes much difference: half a person, or an eighth
// of the object. It's 1 on a coarse grid.
fn grain(room: Room, object: Object) -> Int {
  max(1, max(room.walking_width / 2, max(object.width, object.depth) / 8))
}

// How many setbacks a group may have before it's skimmed for, and the effort for that. On a coarse
// grid, stepping back does well and gives neater groups, so skimming is a brief last resort.
internal fn schedule(room: Room, object: Object, effort: Size) -> (Size, Size) {
  if grain(room, object) > 1 { (min(100, effort), effort) } else { (effort, effort / 4) }
}

// Up to `limit` positions for a group's first member. The best in each square of the grain's size
// comes first, then the second best in each, and so on.
internal fn spread_out(
  layout: Layout,
  survey: Survey,
  object: Object,
  positions: [Position],
  limit: Int,
) -> List<Position> {
  claim every it in result { positions.has(it) }

  size = grain(layout.room, object)
  var chosen = List<Position>(), waiting = List.filled_by(positions.size, index => index)
  while not waiting.is_empty() {
    var squares = Set<(Int, Int, Direction)>(), later = List<Int>()
    for index in waiting {
      if chosen.size >= limit { return chosen }
      position = positions[index]
      square = (position.area.x / size, position.area.y / size, position.facing)
      if squares.has(square) {
        later.push(index)
      } else if survey.allows(layout, object, position) {
        squares.add(square)
        chosen.push(position)
      }
    }

    waiting = later
  }

  chosen
}

// Sorts positions so that members are pushed into a corner that's left to chance. Each then stands
// flush with the one before, whatever their sizes.
internal fn packed(positions: [Position], edit rng: Rng) -> List<Position> {
  first = Direction.all[rng.below(4)]
  second = first.toward(if rng.chance(0.5) { :left } else { :right })
  positions.sorted_by(it => (lag(it.area, first), lag(it.area, second)))
}

// It's lower, the farther the area has gone that way.
internal fn lag(area: Rect, toward: Direction) -> Int {
  line = area.edge(toward).line
  if toward is :north | :west { line } else { -line }
}

// How a quick try places the other members: at their neatest positions, or else packed. `survey`
// is from before the group was begun.
internal data QuickTry { survey: read Survey, is_neat: Bool }

// The positions to try for `count` members, in order. There are none if they wouldn't hold so many
// even when packed, which saves placing any.
internal fn QuickTry.shortlist(
  self,
  layout: Layout,
  object: Object,
  positions: [Position],
  count: Size,
  edit rng: Rng,
) -> List<Position> {
  claim every it in result { positions.has(it) }

  open = positions.filter(it => @survey.allows(layout, object, it))
  tight = packed(open, edit rng)
  if not holds(tight, count) { return [] }
  if @is_neat { open } else { tight }
}

// What a shortlist counts as in setbacks, so that effort limits the time of quick tries too.
// Judging a position takes roughly as long as finding the walkways over 32 cells.
internal fn cost_of_shortlist(room: Room, position_count: Size) -> Int {
  (32 * position_count).ceil_div(room.width * room.depth)
}

// Whether taking each position that's still free comes to that many.
internal fn holds(positions: [Position], count: Size) -> Bool {
  var taken = List<Rect>()
  for position in positions {
    if taken.size == count { break }
    if not taken.any(it => it.overlaps(position.area)) { taken.push(position.area) }
  }

  taken.size == count
}
