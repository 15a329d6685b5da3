# Reviews

## 2027-01-09, at b91bffc
I found two bugs, both in the search. No plan broke a rule, and nothing panicked.

### What I tried
All of it went through a caller in another project, which isn't committed.
- 34,000 random rooms of up to 11 by 11, with solids, inset doors, wishes listed twice, cycles,
  extreme seeds and `effort` from 0 up, each with three calls of `take_out`. A brute-force checker of
  my own judged the 83,000 plans, and 121,000 answers that a wish doesn't fit or `fits_now`. It found
  no wrong one, and ran out of time on 114. Keeping all or part of each plan was never rejected.
- Known answers: keeping just the tables or desks of a full cafe, hall or classroom always got their
  chairs back, at 25 cm and at 5 cm.
- One thing changed at a time: the cell's size, the room's size, the order of companions, the seed.
- Large and odd input: 5,000 kept chairs on 2,000 by 2,000 cells (38 s), a tile that invites itself
  9,995 times, and names that are empty or hold a line break.

### Bug 1: a table with a window bench is left out of an empty room
A cell is 5 cm, and the options are the default ones.

```stet
room = Room {
  width: 150,
  depth: 100,
  doors: [Door { wall: :south, offset: 5, width: 15 }],
  windows: [Window { wall: :east, offset: 15, width: 30 }],
  walking_width: 10,
}

catalog = [
  Object {
    name: "table",
    width: 30,
    depth: 20,
    companions: [
      Companion { object: "chair", relation: :around, count: 4, is_required: true },
      Companion { object: "bench", relation: :around, is_required: true },
    ],
  },
  Object { name: "bench", width: 30, depth: 10, spot: :under_window },
  Object { name: "chair", width: 10, depth: 10, access: [:back] },
]

plan = furnish.arrange(room, catalog, ["table"])
```

**The right answer** is the table, its bench and four chairs. They take under a tenth of the floor.
One way, which `arrange` accepts as a kept list, has the table at (110, 15) facing south, the bench
at (140, 15) facing west, chairs at (110, 35), (120, 35) and (130, 35) facing north, and one at
(100, 25) facing east. SPEC.md withdraws a group "whose required member won't fit", and NOTES.md says
that the default `effort` serves fine grids too.

**The program** returns an empty room, after 2.5 s:

```text
Unmet: 1 × table anywhere: the search gave up; at best, its required bench doesn't fit, as there's no space for it where it has to stand
```

- That happens for 13 of the seeds 0 to 19, including 0. At 25 cm, with every size divided by 5, it
  happens for seeds 0, 12, 13 and 17.
- With the bench listed before the chairs, all 20 seeds succeed at both sizes. But in a room of 200
  by 150, that order fails too, for 3 seeds of 10.
- A smaller room, of 90 by 70, succeeded for 10 seeds of 10. With `effort: 20_000`, seed 0 succeeds.
- It does set `gave_up`, and README.md says that the search can give up. But it only warns of full
  tops and of anchors with no cell to spare, and this is one anchor in an empty room.

### Bug 2: six minutes for 25 tables with plates
A cell is 5 cm, so this is a restaurant of 30 by 20 meters, of which the tables and chairs cover an
eighth. The options are the default ones.

```stet
room = Room {
  width: 600,
  depth: 400,
  doors: [Door { wall: :south, offset: 100, width: 30 }],
  walking_width: 15,
}

catalog = [
  Object {
    name: "table",
    width: 30,
    depth: 20,
    spot: :in_the_open,
    companions: [
      Companion { object: "chair", relation: :around, count: 6, is_required: true },
      Companion { object: "plate", relation: :on_top, count: 6 },
    ],
  },
  Object { name: "chair", width: 10, depth: 10, access: [:back] },
  Object { name: "plate", width: 5, depth: 5, access: [:front] },
]

plan = furnish.arrange(room, catalog, List.filled(25, Text("table")))
```

**The right answer** is a plan within seconds. README.md gives about 10 s for 100 tables, says that
the default options serve fine grids, and only advises fewer `attempts` for an overfull hall. Here
every table and chair fits.

**The program** took 358 s, and placed 25 tables, 150 chairs and 95 plates. On 400 by 300 cells it
took 144 s. There it takes 3 s if a plate has no access side, and 6 s with `attempts: 1`.

### Gaps for the owner to decide
README.md or NOTES.md names each of these, so they aren't bugs. I tried them all, and each could give
a user a room that they wouldn't accept. The numbers from the second on are cells of 5 cm, with a
walking width of 12, and those layouts were accepted as kept lists.
1. **Furniture may stand between a host and what faces it.** Furnish the demo's living room with a
   sofa, a table and two tall cupboards (4 by 2, any spot, with access at the front). For 92 seeds of
   100, including 0, a cupboard stands between the sofa and its television.
2. **A window only keeps one row of cells clear.** A tall wardrobe, as wide as the window, may stand
   5 cm in front of it.
3. **So does a door that doesn't open inward.** A sofa 28 wide may stand 5 cm in front of a garden
   door that's 40 wide.
4. **Without a `clearance`, most of an access side may be blocked.** A chest may stand flush against
   18 of the 30 cells of a wardrobe's front.
5. **A door may be any amount narrower than the person.** A room whose only door is 5 cm wide counts
   as reachable by someone who's 60 cm wide.
6. **There's no limit to a person's reach.** A kettle at the back of a platform that's 2.5 m deep
   counts as usable from the floor in front.

## 2027-01-09, at 680936b
The code is as it was for the review above, so this one looked elsewhere. I found three more bugs: a
slow call, a call that fails on what fits, and a small false promise. Nothing panicked.

### What I tried
All of it went through a caller in another project, which isn't committed.
- 400 random rooms of real furniture, with nested groups, at 5 to 25 cm a cell. Keeping just their
  anchors always got the required companions back, and no call took over 10 s.
- 500 overfull ones, each before and after a `take_out`. I kept them and furnished again with another
  seed, and none of the 2,096 wishes that were said not to fit was then placed.
- Kept tables in rows. Those that were built from a known answer, with the same chairs at each table,
  always got their chairs, in 150 draws at both 25 cm and 5 cm. Other spacings gave bug 2.
- Wards, libraries, corridors, a stage, a room with a round end, partitions, and objects that invite
  each other. A room of 1,000 by 1,000 cells took 535 MB, as README.md says.

Bugs 1 and 2 use this catalog. A cell is 25 cm, and options that aren't given are the default ones.

```stet
catalog = [
  Object {
    name: "table",
    width: 6,
    depth: 4,
    spot: :in_the_open,
    companions: [Companion { object: "chair", relation: :around, count: 6, is_required: true }],
  },
  Object { name: "chair", width: 2, depth: 2, access: [:back] },
  Object { name: "bench", width: 6, depth: 2, spot: :under_window },
]
```

### Bug 1: asking for a window bench in a hall with no window takes over three minutes
```stet
hall = Room {
  width: 200,
  depth: 200,
  doors: [Door { wall: :south, offset: 97, width: 6 }],
  walking_width: 2,
}

var anchors = List.filled(100, Text("table"))
anchors.push("bench")
plan = furnish.arrange(hall, catalog, anchors)
```

**The right answer** is the 100 tables and 600 chairs, with the bench unmet, in about the 10 s that
README.md gives for this hall. It only warns that an overfull hall takes longer. This one is an
eighth full, and no arrangement of it could give the bench a window.

**The program** took 199 s. Without the bench it takes 11 s. With the bench and `attempts: 1`, it
takes 9 s and returns the very same placements and the same unmet wish. Unlike the last review's bug
2, nothing here is hard to search for, and the search doesn't give up.

### Bug 2: 16 kept tables whose chairs fit are refused for half of the seeds
```stet
room = Room {
  width: 47,
  depth: 41,
  doors: [Door { wall: :south, offset: 0, width: 3, opens_inward: false }],
  walking_width: 2,
}

kept = List.filled_by(16, i => Kept { object: "table", x: 4 + 11 * (i % 4), y: 4 + 9 * (i / 4) })
plan = furnish.arrange(room, catalog, [], Options { seed: 2 }, kept)
```

**The right answer** is a plan with all 96 chairs, such as seed 0 gives. It's tight, but README.md's
list of when the search gives up has only full tops, anchors with no cell to spare, and fine grids.

**The program** returns no plan at all, for 10 of the seeds 0 to 19, including 2 and 3:

```text
the search gave up on the companions of kept object 4 (table); at best, its required chair doesn't fit, as an access side or a door would be cut off from the entrance
```

- It does set `gave_up`. Seeds 2 and 3 succeed with `attempts: 200`, or with `effort: 20_000`.
- At 5 cm, with every size multiplied by 5, it fails for seeds 1, 5 and 11 of the first 12, and a
  call takes up to 57 s.
- Giving up can take minutes. At 5 cm, take 320 by 280 cells, a walking width of 15, that door 15
  wide, and 25 tables at (25 + 60 i, 25 + 50 j). That fails after 116 s, against 5 s at 25 cm. I
  don't know whether those chairs fit.

### Bug 3: the host that `RequiredByHost` names can't always be taken out instead
Use README.md's first room and catalog, with `is_required: true` on the bed's wish for nightstands,
and the bed as the only anchor. Placement 3 is the lamp on nightstand 1. Call `plan.take_out(3)`.

**The right answer** is an error that leads to something that can go, which here is only the bed.
README.md says that the error "names that `host` and its `host_index`, which you can take out
instead".

**The program** names placement 1, and `plan.take_out(1)` then fails too. So a caller who follows
README.md gets a second error. It may be that just the sentence needs mending.

```text
placement 3 (lamp) can't be taken out: placement 1 (nightstand) requires it
placement 1 (nightstand) can't be taken out: placement 0 (bed) requires it
```

### More gaps for the owner to decide
These follow from README.md or NOTES.md, or may be meant, so they aren't bugs.
1. **Furniture may stand right behind a door in a partition.** Only the side that the door opens to
   is kept clear, though `draw` shows a doorway through the wall. Take a room of 16 by 12, a solid of
   11 by 1 at (0, 4), and a second door in it (`wall: :north, offset: 2, width: 3, inset: 5`). Ask
   for three wardrobes of 5 by 2 against a wall, and one blocks the doorway from behind for 11 seeds
   of 100. Nor can anyone walk through such a door: if the partition spans the room, a door in its
   far face is `door_unreachable`.
2. **Asking for more optional companions can give fewer.** At 5 cm, a table of 30 by 20 alone in a
   room gets 10 chairs if it asks for 10, but 8 if it asks for 12, and 6 if it asks for 20. A shelf
   of 100 by 5 gets 20 boxes of 5 by 5 if it asks for 20, and 16 if it asks for 21. Each held for all
   8 seeds, and `gave_up` is only about adding to that plan, so it's no warning of a better one.
3. **Optional companions never make way for each other.** Keep 16 of the tables above at
   (5 + 13 i, 5 + 9 j), on 55 by 43 cells with a walking width of 3. If their chairs are required,
   all 96 are placed. If they're optional, 17 to 19 are unmet, for each of 8 seeds.
4. **A chair blocks what's on its own desk.** What's on top is used from the floor, and never from a
   seat. So with a desk of 4 by 2 that requires a chair facing it, a laptop with access at the front
   is turned to face the desk's end, and not the chair.
5. **A host doesn't meet its companion's wish for one like it.** If a bed invites nightstands and a
   nightstand invites a bed beside it, asking for one bed fills a 24-cell wall with four. If chairs
   invite a table to face, each chair at a table reports its table as unmet.
6. **`draw` uses its letters again after 52 placements.** So A and A2 look the same there, and a
   plan with eight tables and their chairs can't be matched to `explain` by letter alone.
