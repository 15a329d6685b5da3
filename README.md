# furnish

A Stet package for rooms that furnish themselves. A bed invites a nightstand, which invites a lamp.
You give it a room on a grid, a catalog and the anchors that you want. It returns placements with
the rule behind each, and the wishes that it couldn't meet. Doors and walkways stay usable.

Add it to your project with `stet add PATH/TO/THIS/FOLDER home/furnish`, and then:

```stet
import home/furnish { Companion, Door, Object, Room, Window }

fn main() {
  room = Room {
    width: 12,
    depth: 9,
    doors: [Door { wall: :south, offset: 0, width: 3 }],
    windows: [Window { wall: :north, offset: 4, width: 4 }],
    walking_width: 2,
  }

  catalog = [
    Object {
      name: "bed",
      width: 4,
      depth: 6,
      access: [:left, :right],
      spot: :under_window,
      companions: [Companion { object: "nightstand", relation: :beside, count: 2 }],
    },
    Object {
      name: "nightstand",
      width: 2,
      depth: 2,
      access: [:front],
      companions: [Companion { object: "lamp", relation: :on_top, is_required: true }],
    },
    Object { name: "lamp", width: 1, depth: 1 },
    Object { name: "piano", width: 5, depth: 4, access: [:front] },
    Object { name: "bookcase", width: 3, depth: 1, access: [:front], spot: :against_wall },
  ]

  plan = furnish.arrange(room, catalog, ["bed", "piano"])
  Console.print("{plan.draw()}{plan.explain()}")
}
```

```text
##########========##########
## . .DDE↓AAAAAAAAC↓BB . .##
## . .DDD↓AAAAAAAABBB↓ . .##
## . . . .AAAAAAAA . . . .##
## . . . .AAAAAAAA . . . .##
## . . . .AAAAAAAA . . . .##
## . . . .AAAAA↓AA . . . .##
## / / / . . . . . . . . .##
## / / / . . . . . . . . .##
## / / / . . . . . . . . .##
##      ####################
A  bed under a window, at (4, 0), facing south
B  nightstand beside bed A, at (8, 0), facing south
C  lamp on top of nightstand B, at (8, 0), facing south
D  nightstand beside bed A, at (2, 0), facing south
E  lamp on top of nightstand D, at (3, 0), facing south
Unmet: 1 × piano anywhere: an access side or a door would be cut off from the entrance
```

demo/main.stet has a larger catalog and two rooms. Build it with
`stet build demo/main.stet -o tmp/demo`, and run `tmp/demo 3`, where 3 is any seed.

## Keeping what's there
To add a bookcase to that room without moving anything, keep the plan:

```stet
  fuller = furnish.arrange(room, catalog, ["bookcase"], kept: plan.keep_all())
  Console.print("{fuller.draw()}{fuller.explain()}")
```

```text
##########========##########
## . .DDE↓AAAAAAAAC↓BB . .##
## . .DDD↓AAAAAAAABBB↓ . .##
## . . . .AAAAAAAA . . . .##
## . . . .AAAAAAAA . . . .##
## . . . .AAAAAAAA . . .FF##
## . . . .AAAAA↓AA . . .F←##
## / / / . . . . . . . .FF##
## / / / . . . . . . . . .##
## / / / . . . . . . . . .##
##      ####################
A  bed by itself, kept at (4, 0), facing south
B  nightstand beside bed A, kept at (8, 0), facing south
C  lamp on top of nightstand B, kept at (8, 0), facing south
D  nightstand beside bed A, kept at (2, 0), facing south
E  lamp on top of nightstand D, kept at (3, 0), facing south
F  bookcase against a wall, at (11, 4), facing west
```

`plan.keep([2])` keeps just placement 2, the first lamp, with its nightstand and the bed. It fails
with `NoSuchPlacement` if you choose one that isn't there. You can also write the list yourself:

```stet
  kept = [
    furnish.Kept { object: "bed", x: 6, y: 0, facing: :south },
    furnish.Kept {
      object: "nightstand",
      x: 4,
      y: 0,
      facing: :south,
      host: furnish.Host { index: 0, wish: catalog[0].companions[0] },
    },
  ]
```

Kept objects are the plan's first placements, and anchors come in addition. Their spots don't bind
them, but every other rule does. One with a `host` has to stand as that wish says, and counts toward
it. Each attracts the companions that it still lacks, so this bed gets one more nightstand.

A kept object is never withdrawn, so `arrange` has two more ways to fail. Each gives the `index` of a
kept object in your list, counted from 0, and its name.
- A `KeptError` is for the first one that can't be added to those before it. Its `reason` is
  `unknown_object`, `host_not_earlier`, `no_such_wish`, `wish_already_met`, `not_as_wished` or
  `refused`, which holds a `Refusal`.
- A `CompanionError` says that their required companions couldn't all be placed, and which `misfit`
  met which `refusal`. Unless `gave_up` is set, there's no way to place them all together.

## Taking something out
To get rid of placement 1 in the first plan, the nightstand on the right:

```stet
  barer = plan.take_out(1)
  Console.print("{barer.draw()}{barer.explain()}")
```

```text
##########========##########
## . .BBC↓AAAAAAAA . . . .##
## . .BBB↓AAAAAAAA . . . .##
## . . . .AAAAAAAA . . . .##
## . . . .AAAAAAAA . . . .##
## . . . .AAAAAAAA . . . .##
## . . . .AAAAA↓AA . . . .##
## / / / . . . . . . . . .##
## / / / . . . . . . . . .##
## / / / . . . . . . . . .##
##      ####################
A  bed under a window, at (4, 0), facing south
B  nightstand beside bed A, at (2, 0), facing south
C  lamp on top of nightstand B, at (3, 0), facing south
Unmet: 1 × piano anywhere: an access side or a door would be cut off from the entrance
Taken out: 1 × nightstand beside bed A
```

That's a new plan, and `plan` is as it was. The object goes with its companions and theirs, whether
or not it's kept. The rest stay where they are, and are numbered afresh. If you keep the new plan and
furnish again, the bed attracts another nightstand.

Each unmet wish is searched for again, but nothing is added. So `barer.take_out(0)` leaves an empty
room, and this:

```text
Unmet: 1 × piano anywhere: there's room for one now
Taken out: 1 × bed under a window
```

`take_out` has two ways to fail, and each gives the `index` that you asked for.
- `NoSuchPlacement` is for one that isn't there.
- `RequiredByHost` is for a required companion, such as a lamp here, since its host is never without
  it. It names its own `host` and `host_index`. That host may be required too, so follow the errors
  up until you come to one that can go.

## What you give it
Sizes are in cells. (0, 0) is the north-west corner, x grows eastward and y southward.

| Type | What it says |
|-|-|
| `Room` | Its size, `doors` (the first is the entrance), `windows` and `walking_width`. `solids` cut out pillars, or the corner of an L. |
| `Object` | Its footprint, the `access` sides that a person must reach, the `clearance` kept empty along them, whether it `is_tall` and so can't block a window, and its `companions`. Its `spot` is `anywhere`, `against_wall`, `in_corner`, `under_window` or `in_the_open`. |
| `Companion` | Which object, how many, and whether they're required. The `relation` is `beside`, `facing`, `around` or `on_top`, at a distance of `gap` to `gap + slack`. |
| `Options` | An optional argument: the `seed`, the number of `attempts` at the whole room, the `effort` for each group, and the `max_cells` that a room may have. |
| `Kept` | An optional list, given last. Each has an `object`, the `x` and `y` of its north-west cell, its `facing` (south by default) and maybe a `host`. |

To get as many of an optional companion as fit, ask for plenty. A host that's alone in a roomy room,
with one wish, never gets fewer by asking for more. That needn't be the densest packing there is. One
exception is companions that compete for space with optional ones of their own: the best attempt is
the one with the most objects in all, which may have fewer of them.

A door in the face of a solid *leads through* if, straight behind it, there's floor again along its
whole width, after no more rows than the door is wide. From that row on, a strip as wide as the door
and as deep as the walking width stays clear, as far as it's floor. Anything there, kept or new, is
refused as `blocks_door`. That's a guess, since a room doesn't say where its doors go: a door in a
thicker wall keeps nothing clear behind it, a row that's only partly floor counts as wall, and a
door in a thin solid always counts as leading through. Routes never pass through a door, so the
floor behind one needs another way in before anything there can have an access side.

Kept objects get their required companions first. Anchors are placed next, each with its required
companions, and then optional companions grow outward. If a wish is unmet that might be met, it
tries again with all that isn't kept, and returns the best plan. When nothing is kept, `arrange`
fails, with a `RoomError` or a `CatalogError`, only if the input makes no sense or the room has too
many cells.

## What you get back
- `plan.placements()` has each object's `area`, `facing`, `surface` (none for the floor) and `rule`,
  and whether it `is_kept`. The rule of a kept object without a host is `by_itself`.
- `plan.unmet` has each missing object's `rule` and `count`, and which `misfit` of its group met
  which `refusal`. Unless `gave_up` or `fits_now` is set, there's no way to add it to this plan. A
  different plan might still have held it, since the search isn't exhaustive. Only `take_out` sets
  `fits_now`, which says that at least one could be added.
- `plan.taken_out` has the `object`, `rule` and `count` of each wish whose objects you took out. A
  kept object without a host met no wish, and the wishes of objects that are gone aren't in either
  list.
- `plan.draw()` and `plan.explain()` are the text above.

A room of 30 by 20 cells takes a few milliseconds. 100 tables with 600 chairs on 200 by 200 cells
take about 10 seconds. Memory is about 500 bytes a cell, so make a cell 5 to 25 cm, and not a
millimeter. By default, `max_cells` refuses a room of over 4,000,000 cells, which would take over 2
GB. Taking something out is quick, apart from a search for each unmet wish, which in a room of that
size takes about half a second for an anchor, or longer if it's a hard one.

What an unmet wish adds to that time depends on the wish:
- One that plainly could never be met causes no more attempts, such as a window bench with no window,
  something that's too large, or more chairs than a table has sides for.
- Any other missing anchor is first tried in the empty room, with a few rivals for its spot. While
  that fails, as for two benches at one window, each attempt costs just that search, and placing the
  kept objects' companions again. Once it succeeds, the room gets all of its `attempts`, however
  large it is. So an overfull hall can still take minutes. Lower `attempts` there.
- Optional companions get all 24 attempts while the room's cells times its objects come to at most
  6 million, which covers a cafe of eight laid tables at 5 cm. A room of twice that gets 6, and from
  five times, just one. So they seldom add more than 20 seconds, and a large room may get fewer
  of them. 25 tables with plates at 5 cm take about 4 seconds. A room's size doesn't limit the
  `attempts` that you add to those 24.

The default options serve fine grids too. When stepping back a cell at a time gets nowhere, the
search makes quick tries all over the room, with a group's members at their neatest and then pushed
together. With cells of 5 cm, a table with six chairs that just fits in 3 by 3 meters takes a few
milliseconds. Eight of them in 11 by 8 meters take about a second, and asking for too many about 8.
Kept objects get the same quick tries, and each has its own `effort`.

The search can still give up on what fits, and does so more often on a fine grid:
- Quick tries take most of a group's members in the catalog's order, so they can miss a top that's
  full in both directions. List its largest things first.
- Members that are bound to a wall, a corner or a window go first, and their hosts are only tried
  where each could reach its spot. That's judged for one member at a time, so a group with several
  that compete for a spot can still be missed.
- Anchors that only fit together with no cell to spare are found by luck. Of 156 random rooms that
  were furnished in full at 25 cm, 10 lacked an anchor at 5 cm, and 2 did with a cell to spare. More
  `attempts` or another `seed` may find it.
- Kept tables in tight rows pass places on to each other until all have their chairs. 16 tables with
  96 chairs and 125 cm between them take about 0.2 seconds, or 2 at 5 cm. If there's no place to
  spare, the call may still fail with `gave_up`, and more `effort` helps. If the chairs don't fit,
  it usually can't show that. Giving up on 25 tables takes about 7 seconds, or over a minute at 5
  cm, so lower `attempts` there.

Showing that a group doesn't fit also takes more `effort` on a fine grid, so expect `gave_up` there
for many that don't.

## What's proved, and what isn't
Proved, for every plan that `arrange` returns, against the room, catalog, anchors and kept objects that
you gave:

| What's proved | Its wording |
|-|-|
| The kept objects are the first placements, in your order, each where you put it, facing as you said and with the host that you gave. No other is marked as kept. | src/staying.stet |
| Objects on the same surface never overlap, and each rests wholly on the floor or on another object. | src/promises.stet |
| Nothing stands in a door's swing or in the strip behind a door that leads through, and nothing tall is right in front of a window. | src/promises.stet |
| Each placement is of an object in the catalog. It has that object's footprint and clearance, and an `access` edge for each of its access sides, with that much empty floor in front. | src/promises.stet |
| Nothing stands between an access side of an object on top and the edge of the lowest object in its stack, except what carries it. | src/promises.stet |
| A person of the walking width can walk from the entrance to every door and every access side. | src/promises.stet, src/walking.stet |
| Each object has exactly the companions that it requires. Each companion is the object that its host asks for, and its host is there. | src/wholeness.stet, src/promises.stet |
| An object on the floor is in its kind of spot, unless it's kept, and then it isn't credited with one. A companion, kept or not, is beside, facing, around or on top of its host, as its rule says. | src/standing.stet |
| Each anchor, and each companion of an object that's there, is either placed or counted in `unmet`. | src/accounts.stet |

Proved, for every plan that `take_out` returns, against the plan that you started from:

| What's proved | Its wording |
|-|-|
| Just the object, its companions and theirs are gone. The rest are in their order, with the same area, facing, rule, host and surface, and are kept if they were. Nothing is added. | src/leaving.stet |
| The wish that the object had met, if any, counts one more in `taken_out`. The wishes of objects that are gone no longer count. No other count in `unmet` or `taken_out` changes. | src/takings.stet |
| It fails just when there's no such placement or it's a required companion, with that error and your `index`. | src/plans.stet |
| The rest of the first table still holds: all but its first row, on kept objects, and its last, on `unmet`. | src/layouts.stet, src/plans.stet |

Each rule is worded apart from the code that it judges, and none relies on a last check at run time.
The plan that you started from can't change, since `take_out` only reads it.

Some of those words promise less than you might expect:
- **Walking to a side or a door** means reaching one stretch of it that's as long as the walking
  width, or all of it if it's shorter. So a door may be narrower than the person. The rest of a side
  may be blocked on the floor, unless it has a `clearance`.
- **An object on top** is used from the floor, however far away that is.
- **Right in front of a window** means one row of cells, however small they are. So does the swing of
  a door that doesn't open inward.
- **Beside, facing or around** allows other furniture in the gap, even a tall cupboard between a sofa
  and its television.

The proofs say that a plan breaks none of those rules, and not that it's any good. They'd still hold
if every input were rejected, or every wish reported as unmet. So these are only tested, on random
rooms of up to 12 by 12 cells, against the cell-by-cell model in tests/model.tests:
- A room or a catalog is rejected just when it breaks one of the rules, and the error names one that
  it breaks.
- A wish that's said not to fit can't be added, and a search with effort to spare never gives up.
  This is tried in rooms of up to 6 by 6.
- An unmet wish's `misfit` really met its `refusal`, though maybe before later objects were placed.
  This is tried in rooms of up to 6 by 6, with nothing kept.
- In those rooms, the `misfit` comes from the try that came closest. For a wish that's partly met,
  no try in the finished plan comes closer. This isn't tested where several of one required
  companion have their own, such as two required nightstands that each require a lamp.
- A kept list is rejected just when it makes no sense, at its first fault and for the right reason.
- Kept objects' required companions are only said not to fit if there's no way to place them all,
  in rooms of up to 5 by 5. That the `misfit` met its `refusal` is tried with one kept object.
- `keep` gives just what's chosen and its hosts. That list is never rejected as making no sense, and
  a whole plan is always accepted, also after something is taken out.
- After `take_out`, an unmet wish `fits_now` just if one can be added, unless the search gave up. If
  it doesn't, its `misfit` meets its `refusal` in the new plan. This is tried in rooms of up to 6 by 6.
- `taken_out` has one entry for each wish, and `RequiredByHost` names the right host.

Nothing proves that the search finds a group which fits. On fine grids, it's tested with one tight
table, bar or shelf in an empty room, as an anchor and kept: the group is found, and is never said
not to fit. In roomy rooms, it's tested with a table that has one member bound to a spot, directly
or through another, and listed first or last. With other groups, the search may give up even in an
empty room.

Also only tested, on random rooms: kept objects' required companions come before anchors, anchors
come before optional companions, a lone host never gets fewer by asking for more, another attempt
never makes the plan worse, what fits on a tray isn't blamed for a missing tray, memory stays in
proportion to the cells, `draw` shows each object on its cells, and `explain` names each companion's
own host. Kept tables in tight rows and the time that unmet wishes take are tested by scripts.
Neatness and the rest of `explain` are tested by examples, and so is that wild coordinates cause no
crash. That the search ends, and doesn't panic, is only tested.
