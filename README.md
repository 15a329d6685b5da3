# furnish

This Stet package furnishes a room on a grid, for a game, a floor planner or any other program that
needs a believable layout. You give it a room, a catalog of objects, and the *anchors* that you
want, such as a bed. Each object may be the *host* of some *companions*, so a bed invites a
nightstand, which invites a lamp. You get back a plan that has each placement with the rule behind
it, and the wishes that couldn't be met. Doors and walkways always stay usable.

## Furnishing a room
Add the package to your project with `stet add PATH/TO/THIS/FOLDER home/furnish`. This program asks
for a bed and a piano in a small bedroom:

```stet
import home/furnish { Companion, Door, Object, Room, Window }

fn main() {
  room = Room {
    width: 12,
    depth: 9,
    doors: [Door { wall: :south, offset: 0, width: 3 }],
    windows: [Window { wall: :north, offset: 4, width: 4 }],
    walking_width: 2,
  }

  catalog = [
    Object {
      name: "bed",
      width: 4,
      depth: 6,
      access: [:left, :right],
      spot: :under_window,
      companions: [Companion { object: "nightstand", relation: :beside, count: 2 }],
    },
    Object {
      name: "nightstand",
      width: 2,
      depth: 2,
      access: [:front],
      companions: [Companion { object: "lamp", relation: :on_top, is_required: true }],
    },
    Object { name: "lamp", width: 1, depth: 1 },
    Object { name: "piano", width: 5, depth: 4, access: [:front] },
    Object { name: "bookcase", width: 3, depth: 1, access: [:front], spot: :against_wall },
  ]

  plan = furnish.arrange(room, catalog, ["bed", "piano"])
  Console.print("{plan.draw()}{plan.explain()}")
}
```

It prints the room from above, where `#` is a wall, `=` is a window, `/` is a door's swing and an
arrow marks an object's front. Then it explains each placement, and why there's no piano:

```text
##########========##########
## . .DDE↓AAAAAAAAC↓BB . .##
## . .DDD↓AAAAAAAABBB↓ . .##
## . . . .AAAAAAAA . . . .##
## . . . .AAAAAAAA . . . .##
## . . . .AAAAAAAA . . . .##
## . . . .AAAAA↓AA . . . .##
## / / / . . . . . . . . .##
## / / / . . . . . . . . .##
## / / / . . . . . . . . .##
##      ####################
A  bed under a window, at (4, 0), facing south
B  nightstand beside bed A, at (8, 0), facing south
C  lamp on top of nightstand B, at (8, 0), facing south
D  nightstand beside bed A, at (2, 0), facing south
E  lamp on top of nightstand D, at (3, 0), facing south
Unmet: 1 × piano anywhere: an access side or a door would be cut off from the entrance
```

Each anchor is placed together with its required companions, or not at all. Optional companions are
added once all the anchors have had their turn. If a wish is left unmet, the room may be furnished
again from scratch, and you get the best of those attempts. List the anchors that you want most
first, since the best plan is the one with the earliest anchors, and then the most objects. The same
input and options always give the same plan, and another `seed` may give another.

demo/main.stet has a larger catalog and two rooms. Build it with
`stet build demo/main.stet -o tmp/demo`, and run `tmp/demo 3`, where 3 is any seed.

### Describing the room and its objects
Sizes are in cells, and a cell should stand for 5 to 25 cm. The north-west corner is (0, 0), x grows
eastward and y grows southward.

| Type | What it says |
|-|-|
| `Room` | It has a size, `doors`, `windows` and a `walking_width`. The first door is the entrance. Its `solids` cut out pillars, partitions or the corner of an L. |
| `Object` | It has a footprint, the `access` sides that a person must reach, the `clearance` that stays empty along them, and its `companions`. If it `is_tall`, it may not block a window. Its `spot` is `anywhere`, `against_wall`, `in_corner`, `under_window` or `in_the_open`. |
| `Companion` | It names an object, how many are wished for, and whether they're required. The `relation` is `beside`, `facing`, `around` or `on_top`, at a distance of `gap` to `gap + slack`. To get as many of an optional companion as fit, ask for plenty. |
| `Options` | This optional argument has the `seed`, the number of `attempts` at the whole room, the `effort` for each group, and the `max_cells` that a room may have. |

When nothing is kept, `arrange` only fails if the input makes no sense or the room has too many
cells. It then gives a `RoomError` or a `CatalogError`.

### The floor that a door keeps clear
Nothing may stand in a door's swing. That's a square as deep as the door is wide, or one row of
cells if the door doesn't open inward.

A door in the face of a solid *leads through* if, straight behind it, there's floor again along its
whole width, after no more rows than the door is wide. From that row on, a strip as wide as the door
and as deep as the walking width stays clear too, as far as it's floor. Anything in the swing or the
strip is refused as `blocks_door`.

### Reading the plan
- `plan.placements()` gives each object's `area`, `facing`, `surface` and `rule`, and whether it
  `is_kept`. The surface is none for the floor.
- `plan.unmet` gives each missing object's `rule` and `count`, and which `misfit` of its group met
  which `refusal`. Unless `gave_up` or `fits_now` is set, there's no way to add it to this plan.
- `plan.draw()` and `plan.explain()` give the text above.

## Keeping what's there
To add a bookcase to that room without moving anything, keep the plan. Add these lines to `main`:

```stet
  fuller = furnish.arrange(room, catalog, ["bookcase"], kept: plan.keep_all())
  Console.print("{fuller.draw()}{fuller.explain()}")
```

```text
##########========##########
## . .DDE↓AAAAAAAAC↓BB . .##
## . .DDD↓AAAAAAAABBB↓ . .##
## . . . .AAAAAAAA . . . .##
## . . . .AAAAAAAA . . . .##
## . . . .AAAAAAAA . . .FF##
## . . . .AAAAA↓AA . . .F←##
## / / / . . . . . . . .FF##
## / / / . . . . . . . . .##
## / / / . . . . . . . . .##
##      ####################
A  bed by itself, kept at (4, 0), facing south
B  nightstand beside bed A, kept at (8, 0), facing south
C  lamp on top of nightstand B, kept at (8, 0), facing south
D  nightstand beside bed A, kept at (2, 0), facing south
E  lamp on top of nightstand D, kept at (3, 0), facing south
F  bookcase against a wall, at (11, 4), facing west
```

`plan.keep([2])` keeps just placement 2, the first lamp, with its nightstand and the bed. It fails
with `NoSuchPlacement` if you choose one that isn't there. You can also write the list yourself.
Each `Kept` has an `object`, the `x` and `y` of its north-west cell, its `facing`, which is south by
default, and maybe a `host`:

```stet
  kept = [
    furnish.Kept { object: "bed", x: 6, y: 0, facing: :south },
    furnish.Kept {
      object: "nightstand",
      x: 4,
      y: 0,
      facing: :south,
      host: furnish.Host { index: 0, wish: catalog[0].companions[0] },
    },
  ]
```

Kept objects are the plan's first placements, and anchors come in addition. Their spots don't bind
them, but every other rule does. One with a `host` has to stand as that wish says, and counts toward
it. One without has the rule `by_itself`. Each attracts the companions that it still lacks, so this
bed gets one more nightstand. The required ones are placed before any anchor.

A kept object is never withdrawn, so `arrange` has two more ways to fail. Each gives the `index` of
a kept object in your list, counted from 0, and its name.
- A `KeptError` is for the first one that can't be added to those before it. Its `reason` is
  `unknown_object`, `host_not_earlier`, `no_such_wish`, `wish_already_met`, `not_as_wished` or
  `refused`, which holds a `Refusal`.
- A `CompanionError` says that their required companions couldn't all be placed, and which `misfit`
  met which `refusal`. Unless `gave_up` is set, there's no way to place them all together.

## Taking something out
These lines get rid of placement 1 in the first plan, which is the nightstand on the right:

```stet
  barer = plan.take_out(1)
  Console.print("{barer.draw()}{barer.explain()}")
```

```text
##########========##########
## . .BBC↓AAAAAAAA . . . .##
## . .BBB↓AAAAAAAA . . . .##
## . . . .AAAAAAAA . . . .##
## . . . .AAAAAAAA . . . .##
## . . . .AAAAAAAA . . . .##
## . . . .AAAAA↓AA . . . .##
## / / / . . . . . . . . .##
## / / / . . . . . . . . .##
## / / / . . . . . . . . .##
##      ####################
A  bed under a window, at (4, 0), facing south
B  nightstand beside bed A, at (2, 0), facing south
C  lamp on top of nightstand B, at (3, 0), facing south
Unmet: 1 × piano anywhere: an access side or a door would be cut off from the entrance
Taken out: 1 × nightstand beside bed A
```

That's a new plan, and `plan` is as it was. The object goes with its companions and theirs, whether
or not it's kept. The rest stay where they are, and are numbered afresh. If you keep the new plan
and furnish again, the bed attracts another nightstand.

`barer.taken_out` gives the `object`, `rule` and `count` of each wish whose objects you took out. A
kept object without a host met no wish, so it isn't listed. The wishes of objects that are gone are
in neither `taken_out` nor `unmet`.

Each unmet wish is searched for again, but nothing is added. If at least one could be added, the
wish is marked `fits_now`, which only `take_out` sets. So `barer.take_out(0)` leaves an empty room,
with this explanation:

```text
Unmet: 1 × piano anywhere: there's room for one now
Taken out: 1 × bed under a window
```

`take_out` has two ways to fail, and each gives the `index` that you asked for.
- `NoSuchPlacement` is for one that isn't there.
- `RequiredByHost` is for a required companion, such as a lamp here, since its host is never without
  it. It names its own `host` and `host_index`. That host may be required too, so follow the errors
  up until you come to one that can go.

## What is proved
The compiler proves the following of every plan that `arrange` returns, against the room, catalog,
anchors and kept objects that you gave.

| What's proved | Its wording |
|-|-|
| The kept objects are the first placements, in your order, each where you put it, facing as you said and with the host that you gave. No other is marked as kept. | src/promises/staying.stet |
| Objects on the same surface never overlap, and each rests wholly on the floor or on another object. | src/promises/placing.stet |
| Nothing stands in a door's swing or in the strip behind a door that leads through, and nothing tall is right in front of a window. | src/promises/placing.stet |
| Each placement is of an object in the catalog. It has that object's footprint and clearance, and an `access` edge for each of its access sides, with that much empty floor in front. | src/promises/placing.stet |
| Nothing stands between an access side of an object on top and the edge of the lowest object in its stack, except what carries it. | src/promises/placing.stet |
| A person of the walking width can walk from the entrance to every door and every access side. | src/promises/placing.stet, src/promises/walking.stet |
| Each object has exactly the companions that it requires. Each companion is the object that its host asks for, and its host is there. | src/promises/wholeness.stet, src/promises/placing.stet |
| An object on the floor is in its kind of spot, unless it's kept, and then it isn't credited with one. A companion, kept or not, is beside, facing, around or on top of its host, as its rule says. | src/promises/standing.stet |
| Each anchor, and each companion of an object that's there, is either placed or counted in `unmet`. | src/promises/accounts.stet |

It proves the following of every plan that `take_out` returns, against the plan that you started
from.

| What's proved | Its wording |
|-|-|
| Just the object, its companions and theirs are gone. The rest are in their order, with the same area, facing, rule, host and surface, and are kept if they were. Nothing is added. | src/promises/leaving.stet |
| The wish that the object had met, if any, counts one more in `taken_out`. The wishes of objects that are gone no longer count. No other count in `unmet` or `taken_out` changes. | src/promises/takings.stet |
| It fails just when there's no such placement or it's a required companion, with that error and your `index`. | src/plans.stet |
| The first table still holds, apart from its first row, on kept objects, and its last, on `unmet`. | src/layouts.stet, src/plans.stet |

Each rule is worded apart from the code that it judges, and none relies on a last check at run time.
The plan that you started from can't change, since `take_out` only reads it. Some of those words
promise less than you might expect, as [Limits](#limits) explains.

## What is only tested
The proofs say that a plan breaks none of those rules, and not that it's any good. They'd still hold
if every input were rejected, or every wish reported as unmet. So the following are only tested, on
random rooms of up to 12 by 12 cells, against the cell-by-cell model in tests/model.tests.
- A room or a catalog is rejected just when it makes no sense, and the error names a fault that it
  really has.
- A wish that's said not to fit can't be added, and a search with effort to spare never gives up.
  This is tried in rooms of up to 6 by 6.
- An unmet wish's `misfit` really met its `refusal`, though maybe before later objects were placed.
  This is tried in rooms of up to 6 by 6, with nothing kept.
- In those rooms, the `misfit` comes from the try that came closest. For a wish that's partly met,
  no try in the finished plan comes closer. This isn't tested where several of one required
  companion have their own, such as two required nightstands that each require a lamp.
- A kept list is rejected just when it makes no sense, at its first fault and for the right reason.
- Kept objects' required companions are only said not to fit if there's no way to place them all,
  in rooms of up to 5 by 5. That the `misfit` met its `refusal` is tried with one kept object.
- `keep` gives just what's chosen and its hosts. That list is never rejected as making no sense, and
  a whole plan is always accepted, also after something is taken out.
- After `take_out`, an unmet wish `fits_now` just if one can be added, unless the search gave up. If
  it doesn't, its `misfit` meets its `refusal` in the new plan. This is tried in rooms of up to 6 by
  6.
- `taken_out` has one entry for each wish, and `RequiredByHost` names the right host.

Nothing proves that the search finds a group which fits. On fine grids, it's tested with one tight
table, bar or shelf in an empty room, as an anchor and kept: the group is found, and is never said
not to fit. In roomy rooms, it's tested with a table that has one member bound to a spot, directly
or through another, and listed first or last. With other groups, the search may give up even in an
empty room.

These are tested on random rooms too:
- Kept objects' required companions come before anchors, and anchors come before optional
  companions.
- A host that's alone in a roomy room, with one wish, never gets fewer by asking for more.
  [Limits](#limits) gives an exception.
- Another attempt never makes the plan worse.
- What fits on a tray isn't blamed for a missing tray.
- Memory stays in proportion to the cells.
- `draw` shows each object on its cells, and `explain` names each companion's own host.

Scripts test kept tables in tight rows, and the time that unmet wishes take. Examples test neatness,
the rest of `explain`, that a seed repeats its plan, and that wild coordinates cause no crash. That
the search ends, and doesn't panic, is only tested.

## Limits
### What the rules don't cover
- **Only part of an access side has to be reachable.** A person reaches one stretch of it that's as
  long as the walking width, or all of it if it's shorter. Give the object a `clearance` to keep the
  whole side free. Doors are reached in the same way, so a door may be narrower than the person.
- **A chair blocks what's on its own desk.** An object on top is used from the floor, however far
  away that is, and never from a seat. So a laptop with access at the front may be turned away from
  the chair. Give no access side to what's used from a seat.
- **A host doesn't meet its companion's wish for one like it.** If a bed invites a nightstand and a
  nightstand invites a bed, each new one asks for another, and they fill a wall. Put the wish on
  just one of the two.
- **Furniture may stand between a host and its companion,** even a tall cupboard between a sofa and
  its television. Give the sofa access at the front, and a `clearance` that spans the gap.
- **A window keeps tall objects out of just one row of cells,** however small they are. A door that
  doesn't open inward keeps just one row clear too. So look at those on a fine grid.
- **Doors may overlap each other or a window.** Such a room is accepted, so check for that yourself
  if it would be a mistake.
- **Whether a door leads through is a guess,** since a room doesn't say where its doors go. A door
  in a thin solid always does, and one in a wall that's thicker than the door is wide never does. A
  row that's only partly floor counts as wall. `draw` doesn't show the strip behind a door, and
  `explain` calls it the door's swing.
- **Routes never pass through a door.** The floor behind one needs another way in before anything
  there can have an access side.
- **`draw` uses its letters again after 52 placements,** where `explain` goes on with A2, B2 and so
  on. In a larger plan, match the two by their coordinates.

### What the search may miss
The search isn't exhaustive, so a different plan might have held a wish that this one can't. It can
also give up on what fits, or before it has shown that something doesn't. It then sets `gave_up`,
which happens more often on a fine grid.
- **A top that's full in both directions** can be missed. List its largest things first.
- **A group whose members compete for a wall, a corner or a window** can be missed. Try more
  `effort` or another `seed`.
- **Anchors that only fit together with no cell to spare** are found by luck. More `attempts` or
  another `seed` may find them.
- **Kept objects with no place to spare for their companions,** such as tables in tight rows, may
  fail with `gave_up`. More `effort` helps if the companions do fit.
- **Asking for plenty needn't give the densest packing.** Rarely, it even gives fewer, if the
  companions compete for space with optional ones of their own. That's because, among plans with the
  same anchors, the one with the most objects wins.
- **A large room makes fewer attempts for optional companions,** so it may get fewer of them. Any
  `attempts` that you add to the default 24 aren't limited by the room's size.

### Time and memory
- **Time grows with the cells and the objects.** A room of 30 by 20 cells takes a few milliseconds,
  and 100 tables with 600 chairs on 200 by 200 cells take about 10 seconds. Larger cells are
  quicker.
- **A room that can't hold its anchors may use all of its attempts,** so an overfull hall can take
  minutes. Lower `attempts` there.
- **Giving up on kept objects' companions is slow too.** For 25 tables in tight rows, it takes about
  7 seconds at 25 cm a cell, and over a minute at 5 cm. Lower `attempts` there as well.
- **`take_out` searches again for each unmet wish.** In a room of 2,000 by 2,000 cells, allow a
  second or two for each missing anchor, or longer for a hard one. It's quick otherwise.
- **Memory is about 500 bytes a cell,** so don't measure a room in millimeters. By default,
  `max_cells` refuses a room of over 4,000,000 cells, which would take over 2 GB.
