// A plan as text for people to read.

import ./catalogs { Relation, Spot }
import ./geometry { Direction, Rect }
import ./layouts { Rule }
import ./plans { Plan, Unmet }

const letters = "ABCDEFGHIJKLMNOPQRSTUVWXYZabcdefghijklmnopqrstuvwxyz"

internal fn draw(plan: Plan) -> Text {
  room = plan.room()
  var canvas = Canvas { rows: List.filled(room.depth + 2, List.filled(room.width + 2, ('#', '#'))) }
  canvas.paint(room.bounds(), ' ', '.')
  for solid in room.solids { canvas.paint(solid, '#', '#') }
  for window in room.windows {
    canvas.paint(room.sill(window).reversed().strip(1), '=', '=')
  }

  for door in room.doors {
    canvas.paint(room.doorway(door).reversed().strip(1), ' ', ' ')
    canvas.paint(room.swing(door), ' ', '/')
  }

  for index, placement in plan.placements() {
    canvas.paint(placement.area, letter(index), letter(index))
    front = placement.area.edge(placement.facing).reversed().strip(1)
    middle = Rect { x: front.x + front.width / 2, y: front.y + front.depth / 2, width: 1, depth: 1 }
    canvas.paint(middle, letter(index), arrow(placement.facing))
  }

  var text = ""
  for row in canvas.rows {
    for (first, second) in row { text.add("{first}{second}") }
    text.push('\n')
  }

  text
}

internal fn explain(plan: Plan) -> Text {
  var text = ""
  for index, placement in plan.placements() {
    at = if placement.is_kept { "kept at" } else { "at" }
    place = "{at} ({placement.area.x}, {placement.area.y}), facing {placement.facing.name}"
    text.add("{label(index)}  {placement.object} {rule_text(plan, placement.rule)}, {place}\n")
  }

  for wish in plan.unmet {
    text.add("Unmet: {wish.count} × {wish.object} {rule_text(plan, wish.rule)}: {reason(wish)}\n")
  }

  for wish in plan.taken_out {
    text.add("Taken out: {wish.count} × {wish.object} {rule_text(plan, wish.rule)}\n")
  }

  text
}

// It includes the outer walls, so the room's first cell is at (1, 1).
type Canvas { rows: List<List<(Char, Char)>> }

fn Canvas.paint(edit self, area: Rect, first: Char, second: Char) {
  for y in area.y..area.y + area.depth {
    for x in area.x..area.x + area.width { @rows[y + 1][x + 1] = (first, second) }
  }
}

// The letters start again after 52 placements.
fn letter(index: Size) -> Char { Char(letters[index % letters.size]) }

// A name that no other placement has: A to z, then A2 to z2, and so on.
fn label(index: Size) -> Text {
  round = index / letters.size + 1
  if round == 1 { "{letter(index)}" } else { "{letter(index)}{round}" }
}

table arrow(facing: Direction) -> Char {
  :north => '↑'
  :east  => '→'
  :south => '↓'
  :west  => '←'
}

fn rule_text(plan: Plan, rule: Rule) -> Text {
  match rule {
    :anchor(spot) => spot_text(spot)
    :by_itself => "by itself"
    :companion(host, companion) =>
      "{relation_text(companion.relation)} {plan.placements()[host].object} {label(host)}"
  }
}

table spot_text(spot: Spot) -> Str {
  :anywhere     => "anywhere"
  :against_wall => "against a wall"
  :in_corner    => "in a corner"
  :under_window => "under a window"
  :in_the_open  => "in the open"
}

table relation_text(relation: Relation) -> Str {
  :beside => "beside"
  :facing => "facing"
  :around => "around"
  :on_top => "on top of"
}

fn reason(wish: Unmet) -> Text {
  if wish.fits_now { return "there's room for one now" }

  var text = ""
  if wish.gave_up { text.add("the search gave up; at best, ") }
  if wish.misfit != wish.object { text.add("its required {wish.misfit} doesn't fit, as ") }
  text + wish.refusal.explanation
}
