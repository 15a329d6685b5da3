# Notes

## Rules that must always hold
1. Two objects on the same surface never overlap, and none hangs over its surface's edge.
2. Nothing stands where a door swings, or in the clear floor behind a door that leads through.
3. From the entrance, I can walk to every door and every access side, at the walking width.
4. An object is never there without all of its required companions. So taking one out is refused, and
   the error names its own host, even one that's required too.
5. Each object really stands as the rule that's given for it says. A kept one is never credited with
   a spot.
6. Every wish is either met or reported, as unmet or as taken out. It's only said not to fit if it
   doesn't, however fine the grid, and even after something has been taken out.
7. Nothing stands between an access side of an object on top and the place on the floor from which I
   use it, except what carries that object.
8. In every plan, each kept object is exactly where I put it, facing as I said, until I take it out,
   or a host above it. The rules above hold for kept and new objects alike.
9. The required companions of kept objects are only said not to fit if there's no way to place them
   all together.
10. With the same room and catalog, a list that keeps part of a plan is never rejected as making no
    sense, and one that keeps all of it is always accepted.
11. Taking something out never moves, turns or adds an object, and the plan that I started from stays
    as it was.
12. The same input and options give the same plan, however fast the machine.

## Other rules that a user would notice
- Kept objects come first, and then all of their required companions. Each anchor is placed together
  with its required companions, and optional ones wait for all the anchors.
- A kept object is checked in this order: its name, its host, the wish, how many the host already
  has, how it stands, and then the refusals. So one that isn't wholly on top of its host doesn't
  stand as wished, and one that's properly beside its host but off their surface lacks space.
- If a host lists the same wish several times, kept objects count toward the sum.
- When a required companion can't be placed, the error names the nearest kept object above it. If
  several compete for the space, it's any one of them.
- On the floor, an access side is reachable if one stretch of it as long as the walking width is, or
  all of it if it's shorter. So a nightstand can stand beside a bed.
- A door may be narrower than the walking width, since real doors often are narrower than aisles.
- A person is a square as wide as the walking width, and never moves diagonally. They may cross a
  door's swing.
- A door that opens inward keeps a square clear, as deep as the door is wide. Any other door keeps
  one row of cells clear.
- The strip behind a door that leads through starts at the first row that's floor along the door's
  whole width. All of the floor in it stays clear, even what lies past another solid. It isn't drawn,
  and `blocks_door` is explained as "a door's swing" on either side.
- A room is rejected if one of its doors can't open or be reached even when it's empty.
- An object on top of another is used from the floor, at the edge of the lowest object and in line
  with it. The strip from the whole side to that edge stays clear, whatever the `clearance` and at
  any level of a stack. What would break that is refused as `lacks_clearance`.
- Any object can carry others, on its whole footprint. Heights aren't modeled: a tall object only
  stays out of the row of cells in front of a window.
- Clearances may overlap each other, and a door's swing.
- A companion that's beside, facing or around its host is on the host's surface, and the shorter of
  their two sides doesn't stick out past the longer. Furniture may stand in the gap, but a solid
  may not.
- An object's spot binds it whenever it's on the floor, even as a companion, unless it's kept.
- If a wish's optional companions don't all fit when spread evenly, they're spread as if fewer had
  been asked for, or pushed together, whichever places the most.
- An optional companion is withdrawn with its own required companions, and its host stays. The
  wishes of an object that's absent aren't reported.
- A catalog is rejected if an object requires itself or is stacked on itself, even through others,
  and even if the sizes would end the stack. Any other cycle grows until there's no space.
- An unmet wish's `misfit` and `refusal` come from the try that had placed most of its group, as the
  room was at that time. Unless the search gave up, that try was at a position where the group
  really didn't fit. It's only put down to a lack of space if the misfit had nowhere to stand.
- The default `effort` serves fine grids too, whether or not the sizes have a common factor. Every
  cell is a possible position. A tight group's members may be pushed together, and not spread
  evenly.
- A member that's bound to a wall, a corner or a window may be placed before those that its host
  lists earlier.
- Each attempt places the kept objects' required companions afresh. If the search gives up on them,
  it has `attempts` tries before the call fails, and those don't count against the anchors' attempts.
  After the first, it also lets them make way for each other one at a time, so they may be pushed
  together and listed in any order.
- There are no more attempts once no arrangement could meet any of the unmet wishes. That's known if
  a member of the group has no place even with just the kept objects there, or if a host asks for
  more than its sides or its top could take.
- A room's size never costs it an attempt for an anchor, but only those for optional companions.
- The best plan has the earliest anchors, and then the most objects. It needn't have placed its
  anchors in the order given.
- When something is taken out, each unmet wish is searched for again, by itself and with the plan's
  `effort`, and nothing is added. If even one of its `count` could be added, it `fits_now`, and keeps
  its old `misfit` and `refusal`. Otherwise those and `gave_up` come from the new search.
- Objects that were taken out for the same wish are reported together, in the order in which the
  first of each went. A wish can be partly unmet and partly taken out, and is then in both lists.
- Sizes and gaps go up to 1,000,000,000 cells, so that their products fit in an Int.
