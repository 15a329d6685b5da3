// The rules of NOTES.md, worked out slowly and cell by cell. It uses the package's types, and none
// of its functions, so that a mistake there isn't repeated here.

import furnish {
  CatalogError, Companion, Direction, Door, Edge, Host, Kept, KeptReason, Object, Rect, Refusal,
  Room, RoomError, Rule, Side, Spot, Window,
}

pub data Item {
  object: Object,
  area: Rect,
  facing: Direction,
  surface: Size?,
  rule: Rule,
  is_kept: Bool = false,
}

data Cell { x: Int, y: Int }

fn cells(area: Rect) -> List<Cell> {
  var found = List<Cell>()
  for y in area.y..area.y + area.depth {
    for x in area.x..area.x + area.width { found.push(Cell { x, y }) }
  }

  found
}

fn has(area: Rect, cell: Cell) -> Bool {
  area.x <= cell.x < area.x + area.width and area.y <= cell.y < area.y + area.depth
}

fn step(cell: Cell, toward: Direction, count: Int = 1) -> Cell {
  match toward {
    :north => Cell { ..cell, y: cell.y - count }
    :east => Cell { ..cell, x: cell.x + count }
    :south => Cell { ..cell, y: cell.y + count }
    :west => Cell { ..cell, x: cell.x - count }
  }
}

table clockwise(from: Direction) -> Direction {
  :north => :east
  :east  => :south
  :south => :west
  :west  => :north
}

fn pointing(facing: Direction, side: Side) -> Direction {
  match side {
    :front => facing
    :right => clockwise(facing)
    :back => clockwise(clockwise(facing))
    :left => clockwise(clockwise(clockwise(facing)))
  }
}

// The cells just outside one side of an area, or `gap` cells farther out.
fn next_to(area: Rect, toward: Direction, gap: Int = 0) -> List<Cell> {
  cells(area).filter(it => not has(area, step(it, toward))).map(it => step(it, toward, gap + 1))
}

fn is_floor(room: Room, cell: Cell) -> Bool {
  0 <= cell.x < room.width and 0 <= cell.y < room.depth and not room.solids.any(it => has(it, cell))
}

fn is_free(room: Room, items: [Item], cell: Cell) -> Bool {
  is_floor(room, cell) and not items.any(it => it.surface is none and has(it.area, cell))
}

// The cells just inside a door or a window.
fn inside(room: Room, wall: Direction, offset: Int, width: Int, inset: Int) -> List<Cell> {
  List.filled_by(width, i => match wall {
    :north => Cell { x: offset + i, y: inset }
    :south => Cell { x: offset + i, y: room.depth - 1 - inset }
    :west => Cell { x: inset, y: offset + i }
    :east => Cell { x: room.width - 1 - inset, y: offset + i }
  })
}

fn inside_door(room: Room, door: Door) -> List<Cell> {
  inside(room, door.wall, door.offset, door.width, door.inset)
}

fn inside_window(room: Room, window: Window) -> List<Cell> {
  inside(room, window.wall, window.offset, window.width, window.inset)
}

fn swept_by(room: Room, door: Door) -> List<Cell> {
  depth = if door.opens_inward { door.width } else { 1 }
  inside_door(room, door).flat_map(cell => List.filled_by(depth, i => step(cell, door.wall, -i)))
}

// The floor that stays clear behind a door. There's none unless it leads through.
fn floor_behind(room: Room, door: Door) -> List<Cell> {
  for skipped in 1..=door.width {
    row = inside_door(room, door).map(it => step(it, door.wall, skipped + 1))
    if row.all(it => is_floor(room, it)) {
      return row
        .flat_map(cell => List.filled_by(room.walking_width, i => step(cell, door.wall, i)))
        .filter(it => is_floor(room, it))
    }
  }

  []
}

// Whether an area's side that points `toward` takes up all of a row of cells, or lies all within
// it.
fn lines_up(area: Rect, toward: Direction, row: [Cell]) -> Bool {
  side = cells(area).filter(it => not has(area, step(it, toward)))
  side.all(it => row.has(it)) or row.all(it => side.has(it))
}

// Every square that a person can get to.
fn walk(room: Room, items: [Item]) -> List<Rect> {
  size = room.walking_width
  squares = cells(Rect { x: 0, y: 0, width: room.width, depth: room.depth })
    .map(it => Rect { x: it.x, y: it.y, width: size, depth: size })
    .filter(square => cells(square).all(it => is_free(room, items, it)))
  entrance = room.doors[0]
  var reached = squares.filter(it => lines_up(it, entrance.wall, inside_door(room, entrance)))
  var done = 0
  while done < reached.size {
    from = reached[done]
    for square in squares {
      if (square.x - from.x).abs() + (square.y - from.y).abs() == 1 { reached.push_unique(square) }
    }

    done += 1
  }

  reached
}

// The floor cells from which a side is used.
fn used_from(items: [Item], item: Item, toward: Direction) -> List<Cell> {
  below = item.surface else return next_to(item.area, toward)
  own = next_to(item.area, toward)
  used_from(items, items[below], toward).filter(cell => {
    own.any(it => if toward is :north | :south { it.x == cell.x } else { it.y == cell.y })
  })
}

// The positions of the items that carry this one, from the floor up.
fn carriers(items: [Item], item: Item) -> List<Size> {
  below = item.surface else return []
  carriers(items, items[below]) + [below]
}

// Whether a person who reaches from the floor to a side meets anything but what carries the item.
fn is_obstructed(items: [Item], item: Item, toward: Direction) -> Bool {
  for start in used_from(items, item, toward) {
    var cell = step(start, toward, -1)
    while not has(item.area, cell) {
      for index, other in items {
        if has(other.area, cell) and not carriers(items, item).has(index) { return true }
      }

      cell = step(cell, toward, -1)
    }
  }

  false
}

// Whether the edges look out on just the cells from which each of the item's access sides is used.
pub fn is_access_of(items: [Item], item: Item, edges: [Edge]) -> Bool {
  needed = item.object.access.map(side => {
    toward = pointing(item.facing, side)
    (toward, used_from(items, item, toward))
  })

  needed == edges.map(edge => (edge.toward, in_front_of(edge)))
}

fn in_front_of(edge: Edge) -> List<Cell> {
  List.filled_by(edge.length, i => match edge.toward {
    :north => Cell { x: edge.start + i, y: edge.line - 1 }
    :south => Cell { x: edge.start + i, y: edge.line }
    :west => Cell { x: edge.line - 1, y: edge.start + i }
    :east => Cell { x: edge.line, y: edge.start + i }
  })
}

// The first rule about sharing the room that the items break, in the order of Refusal's cases.
pub fn broken_rule(room: Room, items: [Item]) -> Refusal? {
  if not items.all(item => cells(item.area).all(it => is_held(room, items, item.surface, it))) {
    return :no_space
  }

  for index, item in items {
    for cell in cells(item.area) {
      if items[..index].any(it => it.surface == item.surface and has(it.area, cell)) {
        return :overlaps
      }
    }
  }

  for door in room.doors {
    needed = swept_by(room, door) + floor_behind(room, door)
    if not needed.all(it => is_free(room, items, it)) { return :blocks_door }
  }

  for window in room.windows {
    for cell in inside_window(room, window) {
      if items.any(it => it.object.is_tall and has(it.area, cell)) { return :blocks_window }
    }
  }

  // Each row of cells that a person has to get to, with the way that they look when they're there.
  var goals = room.doors.map(door => (inside_door(room, door), door.wall))
  for item in items {
    for side in item.object.access {
      toward = pointing(item.facing, side)
      if is_obstructed(items, item, toward) { return :lacks_clearance }
      row = used_from(items, item, toward)
      for depth in 0..item.object.clearance {
        if not row.all(it => is_free(room, items, step(it, toward, depth))) {
          return :lacks_clearance
        }
      }

      goals.push((row, pointing(toward, :back)))
    }
  }

  reached = walk(room, items)
  for (row, toward) in goals {
    if not reached.any(it => lines_up(it, toward, row)) { return :cuts_walkway }
  }

  none
}

fn is_held(room: Room, items: [Item], surface: Size?, cell: Cell) -> Bool {
  if surface is some(below) { has(items[below].area, cell) } else { is_floor(room, cell) }
}

fn is_at_wall(room: Room, item: Item, side: Side) -> Bool {
  not next_to(item.area, pointing(item.facing, side)).any(it => is_floor(room, it))
}

fn is_in_spot(room: Room, item: Item, spot: Spot) -> Bool {
  back = pointing(item.facing, :back)
  match spot {
    :anywhere => true
    :against_wall => is_at_wall(room, item, :back)
    :in_corner => is_at_wall(room, item, :back)
      and (is_at_wall(room, item, :left) or is_at_wall(room, item, :right))
    :under_window => is_at_wall(room, item, :back)
      and room.windows.any(
        it => it.wall == back and lines_up(item.area, back, inside_window(room, it))
      )
    :in_the_open => cells(item.area).all(cell => {
      cells(Rect { x: cell.x - 1, y: cell.y - 1, width: 3, depth: 3 }).all(it => is_floor(room, it))
    })
  }
}

// Whether the item is straight across an allowed gap from a side of the host, with no solid
// between.
fn is_across(room: Room, host: Item, side: Side, item: Item, wish: Companion) -> Bool {
  toward = pointing(host.facing, side)
  for gap in wish.gap..=wish.gap + wish.slack {
    row = next_to(host.area, toward, gap)
    if lines_up(item.area, pointing(toward, :back), row) {
      shared = row.filter(it => has(item.area, it))
      between = shared.flat_map(cell => List.filled_by(gap, i => step(cell, toward, -1 - i)))
      return not between.any(cell => room.solids.any(it => has(it, cell)))
    }
  }

  false
}

// Whether the item has its object's footprint, and stands as its rule says.
pub fn follows_rule(room: Room, items: [Item], item: Item) -> Bool {
  if next_to(item.area, item.facing).size != item.object.width
      or cells(item.area).size != item.object.width * item.object.depth {
    return false
  }

  is_bound_by_spot = item.surface is none and not item.is_kept
  if is_bound_by_spot and not is_in_spot(room, item, item.object.spot) { return false }
  match item.rule {
    :anchor(spot) => is_bound_by_spot and spot == item.object.spot
    :by_itself => item.is_kept and item.surface is none
    :companion(index, wish) => {
      host = items[index]
      sides: List<Side> = match wish.relation {
        :on_top => return item.surface == index
        :beside => if item.facing == host.facing { [:left, :right] } else { [] }
        :facing => if pointing(item.facing, :back) == host.facing { [:front] } else { [] }
        :around => Side.all.filter(it => pointing(host.facing, it) == pointing(item.facing, :back))
      }

      item.surface == host.surface and sides.any(it => is_across(room, host, it, item, wish))
    }
  }
}

// Every way for the object to stand wholly on its surface as the rule says, whatever's in the way.
pub fn stances(room: Room, items: [Item], object: Object, rule: Rule) -> List<Item> {
  surface: Size? = match rule {
    :anchor(_) | :by_itself => none
    :companion(host, wish) => if wish.relation is :on_top { host } else { items[host].surface }
  }

  var found = List<Item>()
  for cell in cells(Rect { x: 0, y: 0, width: room.width, depth: room.depth }) {
    for facing in Direction.all {
      area = if facing is :north | :south {
        Rect { x: cell.x, y: cell.y, width: object.width, depth: object.depth }
      } else {
        Rect { x: cell.x, y: cell.y, width: object.depth, depth: object.width }
      }

      item = Item { object, area, facing, surface, rule }
      if cells(area).all(it => is_held(room, items, surface, it))
          and follows_rule(room, items, item) {
        found.push(item)
      }
    }
  }

  found
}

// A member that's refused, when `placed` others of its group are in place.
pub data Miss { placed: Int, refusal: Refusal, object: Text }

// An object that's still to be added. Its twins are those that the same entry in a host's list asks
// for, and `earlier_twins` of them come right before it.
pub data Wanted { name: Text, rule: Rule, earlier_twins: Int = 0 }

// What came of trying to add a group. It doesn't try the ways to stand that are `taken`.
pub data Trial { taken: List<Item> = [], fits: Bool = false, misses: List<Miss> = [] }

// Tries every way to add the wanted objects with all that they require, until enough is known.
pub fn Trial.add(
  edit self,
  room: Room,
  catalog: [Object],
  items: [Item],
  wanted: [Wanted],
  is_enough: fn(Trial) -> Bool,
  placed: Int = 0,
) {
  Wanted { name, rule, earlier_twins } = wanted.first() else {
    @fits = true
    return
  }

  object = catalog.first_where(it => it.name == name) else panic("no such object")
  var rest = copy wanted[1..]
  for wish in object.companions {
    if not wish.is_required { continue }
    for index in 0..wish.count {
      rest.push(Wanted {
        name: wish.object,
        rule: :companion(items.size, wish),
        earlier_twins: index,
      })
    }
  }

  // There's no space if it has nowhere to stand, but where others of the same wish already do.
  ways = stances(room, items, object, rule)
  if ways.all(it => items.has(it)) {
    @misses.push_unique(Miss { placed, refusal: :no_space, object: name })
  }

  for item in ways {
    if is_enough(self) { return }
    if @taken.has(item) or items.last_items(earlier_twins).has(item) { continue }
    more = items + [item]
    if broken_rule(room, more) is some(refusal) {
      @misses.push_unique(Miss { placed, refusal, object: name })
    } else {
      @add(room, catalog, more, rest, is_enough, placed + 1)
    }
  }
}

// What a kept object would be if it came after the items, if its name and its host mean anything.
pub fn kept_item(catalog: [Object], items: [Item], kept: Kept) -> Item? {
  object = try catalog.first_where(it => it.name == kept.object)
  area = if kept.facing is :north | :south {
    Rect { x: kept.x, y: kept.y, width: object.width, depth: object.depth }
  } else {
    Rect { x: kept.x, y: kept.y, width: object.depth, depth: object.width }
  }

  alone = Item { object, area, facing: kept.facing, surface: none, rule: :by_itself, is_kept: true }
  Host { index, wish } = kept.host else return alone
  host = try items.get(index)
  surface: Size? = if wish.relation is :on_top { index } else { host.surface }
  Item { ..alone, surface, rule: :companion(index, wish) }
}

// How many more a host wishes for than it has.
pub fn still_wanted(items: [Item], host: Size, wish: Companion) -> Int {
  wish.count * items[host].object.companions.count(it => it == wish)
    - items.count(it => it.rule == :companion(host, wish))
}

// The first reason why a kept object can't be added to the items.
pub fn kept_fault(room: Room, catalog: [Object], items: [Item], kept: Kept) -> KeptReason? {
  if not catalog.any(it => it.name == kept.object) { return :unknown_object }
  item = kept_item(catalog, items, kept) else return :host_not_earlier
  if item.rule is :companion(host, wish) {
    if wish.object != kept.object or not items[host].object.companions.has(wish) {
      return :no_such_wish
    }

    if still_wanted(items, host, wish) == 0 { return :wish_already_met }
    hangs_over =
      wish.relation is :on_top and not cells(item.area).all(it => has(items[host].area, it))
    if hangs_over or not follows_rule(room, items, item) { return :not_as_wished }
  }

  refusal = broken_rule(room, items + [item]) else return none
  :refused(refusal)
}

// Every required companion that the items lack.
pub fn lacked_by(items: [Item]) -> List<Wanted> {
  var wanted = List<Wanted>()
  for host, item in items {
    for wish in Set.of(item.object.companions.filter(it => it.is_required)) {
      for index in 0..still_wanted(items, host, wish) {
        wanted.push(Wanted {
          name: wish.object,
          rule: :companion(host, wish),
          earlier_twins: index,
        })
      }
    }
  }

  wanted
}

// Whether the item at `index` is the one that's taken out, or its companion, or theirs.
pub fn goes_with(items: [Item], taken: Int, index: Int) -> Bool {
  index == taken or (items[index].rule is :companion(host, _) and goes_with(items, taken, host))
}

// Whether an opening has floor in front of it, and none behind.
pub fn is_in_wall(room: Room, opening: Window) -> Bool {
  inside_window(room, opening)
    .all(it => is_floor(room, it) and not is_floor(room, step(it, opening.wall)))
}

// Everything that's wrong with a room.
pub fn room_faults(room: Room) -> List<RoomError> {
  if room.doors.is_empty() { return [:no_entrance] }

  var faults = List<RoomError>()
  bare = Room { ..room, solids: [] }
  for index, solid in room.solids {
    if cells(solid).is_empty() or not cells(solid).all(it => is_floor(bare, it)) {
      faults.push(:solid_outside_room(index))
    }
  }

  reached = walk(room, [])
  for index, door in room.doors {
    opening = Window { wall: door.wall, offset: door.offset, width: door.width, inset: door.inset }
    if not is_in_wall(room, opening) {
      faults.push(:door_off_wall(index))
    } else if not swept_by(room, door).all(it => is_floor(room, it)) {
      faults.push(:door_cannot_open(index))
    } else if not reached.any(it => lines_up(it, door.wall, inside_door(room, door))) {
      faults.push(:door_unreachable(index))
    }
  }

  for index, window in room.windows {
    if not is_in_wall(room, window) { faults.push(:window_off_wall(index)) }
  }

  faults
}

// Whether an object invites itself, even through others, by companions of some kind.
pub fn invites_itself(catalog: [Object], name: Str, is_followed: fn(Companion) -> Bool) -> Bool {
  var invited = List<Text>()
  for _ in catalog {
    for host in catalog {
      if host.name != name and not invited.has(host.name) { continue }
      for wish in host.companions {
        if wish.count > 0 and is_followed(wish) { invited.push_unique(wish.object) }
      }
    }
  }

  invited.has(name)
}

// Everything that's wrong with a catalog, and the anchors that are wanted from it.
pub fn catalog_faults(catalog: [Object], anchors: [Text]) -> List<CatalogError> {
  names = catalog.map(it => it.name)
  wanted = anchors + catalog.flat_map(object => object.companions.map(it => it.object))
  var faults = List<CatalogError>()
  for name in wanted {
    if not names.has(name) { faults.push(:unknown(name)) }
  }

  for name in names {
    if names.count(it => it == name) > 1 { faults.push(:duplicate(name)) }
    if invites_itself(catalog, name, it => it.is_required) { faults.push(:requires_itself(name)) }
    if invites_itself(catalog, name, it => it.relation is :on_top) {
      faults.push(:stacks_forever(name))
    }
  }

  faults
}
