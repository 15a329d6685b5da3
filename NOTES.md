# Notes

## Rules that must always hold
1. Two objects on the same surface never overlap, and none hangs over its surface's edge.
2. Nothing stands in a door's swing, or in the strip behind a door that leads through.
3. From the entrance, I can walk to every door and every access side, at the walking width. Nothing
   stands between an access side of an object on top and the place on the floor from which I use it,
   except what carries that object.
4. An object is never there without all of its required companions. So taking one out is refused, and
   the error names its own host, even one that's required too.
5. Each object really stands as the rule that's given for it says. A kept one is never credited with
   a spot.
6. Every wish is either met or reported, as unmet or as taken out.
7. A wish is only said not to fit if it doesn't, however fine the grid, and even after something has
   been taken out. For the required companions of kept objects, that means that there's no way to
   place them all together.
8. In every plan, each kept object is exactly where I put it, facing as I said, until I take it out,
   or a host above it. The rules above hold for kept and new objects alike.
9. With the same room and catalog, a list that keeps part of a plan is never rejected as making no
   sense, and one that keeps all of it is always accepted.
10. Taking something out never moves, turns or adds an object, and the plan that I started from stays
    as it was.
11. The same input and options give the same plan, however fast the machine.

## Other rules that a user would notice
### What's accepted
- A room is rejected if one of its doors can't open or be reached even when it's empty.
- A catalog is rejected if an object requires itself or is stacked on itself, even through others,
  and even if the sizes would end the stack. Any other cycle grows until there's no space.
- Sizes and gaps go up to 1,000,000,000 cells, so that their products fit in an Int.
- A kept object is checked in this order: its name, its host, the wish, how many the host already
  has, how it stands, and then the refusals. So one that isn't wholly on top of its host doesn't
  stand as wished, and one that's properly beside its host but off their surface lacks space.
- If a host lists the same wish several times, kept objects count toward the sum.

### Where things stand
- A person is a square as wide as the walking width, and never moves diagonally.
- A person may cross a door's swing, and clearances may overlap it and each other.
- All of the floor in the strip behind a door stays clear, even what lies past another solid.
- Any object can carry others, on its whole footprint, and heights aren't modeled.
- An object on top is used from the edge of the lowest object, in line with its access side. The
  strip from the whole side to that edge stays clear, whatever the `clearance` and at any level of a
  stack. What would break that is refused as `lacks_clearance`.
- A companion that's beside, facing or around its host is on the host's surface, and the shorter of
  their two sides doesn't stick out past the longer. No solid may stand in the gap.

### How a plan is found
- Every cell is a possible position, and the default `effort` serves fine grids too, whether or not
  the sizes have a common factor.
- Companions are spread evenly where they can be, but a tight group's may be pushed together. Optional
  ones that don't all fit are spread as if fewer had been asked for, or pushed together, whichever
  places the most.
- An optional companion is withdrawn with its own required companions, and its host stays.
- A plan needn't list its new objects in the order that they were asked for. A later attempt shuffles
  the anchors, a member that's bound to a wall, a corner or a window may go first, and kept objects'
  companions may come in any order.
- Each attempt places the kept objects' required companions afresh, with an `effort` for each kept
  object. If the search gives up on them, it has `attempts` tries before the call fails, and those
  don't count against the anchors' attempts. After the first, it also lets them make way for each
  other one at a time.
- There are no more attempts once no arrangement could meet any of the unmet wishes. That's known if
  a member of the group has no place even with just the kept objects there, or if a host asks for
  more than its sides or its top could take.
- Any other missing anchor is first tried with just the kept objects, their required companions and
  a few rivals. While that fails, an attempt for it costs only that search. Once it succeeds, the
  room gets all of its `attempts`, however large it is.
- Optional companions get all of the first 24 attempts while the room's cells times its objects come
  to at most 6 million. A room of twice that gets 6, and from five times, just one.

### What's reported
- The wishes of an object that's absent aren't reported.
- An unmet wish's `misfit` and `refusal` come from the try that had placed most of its group, as the
  room was at that time. Unless the search gave up, that try was at a position where the group
  really didn't fit. It's only put down to a lack of space if the misfit had nowhere to stand.
- A `CompanionError` names the nearest kept object above the misfit. If several compete for the
  space, it's any one of them.
- After `take_out`, each unmet wish is judged by itself, with the plan's `effort`. One that `fits_now`
  keeps its old `misfit` and `refusal`. Otherwise those and `gave_up` come from the new search.
- Objects that were taken out for the same wish are reported together, in the order in which the
  first of each went. A wish can be partly unmet and partly taken out, and is then in both lists.
