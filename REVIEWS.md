# Reviews

## 2027-01-09, at b91bffc
I found two bugs, both in the search. No plan broke a rule, and nothing panicked.

### What I tried
All of it went through a caller in another project, which isn't committed.
- 34,000 random rooms of up to 11 by 11, with solids, inset doors, wishes listed twice, cycles,
  extreme seeds and `effort` from 0 up, each with three calls of `take_out`. A brute-force checker of
  my own judged the 83,000 plans, and 121,000 answers that a wish doesn't fit or `fits_now`. It found
  no wrong one, and ran out of time on 114. Keeping all or part of each plan was never rejected.
- Known answers: keeping just the tables or desks of a full cafe, hall or classroom always got their
  chairs back, at 25 cm and at 5 cm.
- One thing changed at a time: the cell's size, the room's size, the order of companions, the seed.
- Large and odd input: 5,000 kept chairs on 2,000 by 2,000 cells (38 s), a tile that invites itself
  9,995 times, and names that are empty or hold a line break.

### Bug 1: a table with a window bench is left out of an empty room
A cell is 5 cm, and the options are the default ones.

```stet
room = Room {
  width: 150,
  depth: 100,
  doors: [Door { wall: :south, offset: 5, width: 15 }],
  windows: [Window { wall: :east, offset: 15, width: 30 }],
  walking_width: 10,
}

catalog = [
  Object {
    name: "table",
    width: 30,
    depth: 20,
    companions: [
      Companion { object: "chair", relation: :around, count: 4, is_required: true },
      Companion { object: "bench", relation: :around, is_required: true },
    ],
  },
  Object { name: "bench", width: 30, depth: 10, spot: :under_window },
  Object { name: "chair", width: 10, depth: 10, access: [:back] },
]

plan = furnish.arrange(room, catalog, ["table"])
```

**The right answer** is the table, its bench and four chairs. They take under a tenth of the floor.
One way, which `arrange` accepts as a kept list, has the table at (110, 15) facing south, the bench
at (140, 15) facing west, chairs at (110, 35), (120, 35) and (130, 35) facing north, and one at
(100, 25) facing east. SPEC.md withdraws a group "whose required member won't fit", and NOTES.md says
that the default `effort` serves fine grids too.

**The program** returns an empty room, after 2.5 s:

```text
Unmet: 1 × table anywhere: the search gave up; at best, its required bench doesn't fit, as there's no space for it where it has to stand
```

- That happens for 13 of the seeds 0 to 19, including 0. At 25 cm, with every size divided by 5, it
  happens for seeds 0, 12, 13 and 17.
- With the bench listed before the chairs, all 20 seeds succeed at both sizes. But in a room of 200
  by 150, that order fails too, for 3 seeds of 10.
- A smaller room, of 90 by 70, succeeded for 10 seeds of 10. With `effort: 20_000`, seed 0 succeeds.
- It does set `gave_up`, and README.md says that the search can give up. But it only warns of full
  tops and of anchors with no cell to spare, and this is one anchor in an empty room.

### Bug 2: six minutes for 25 tables with plates
A cell is 5 cm, so this is a restaurant of 30 by 20 meters, of which the tables and chairs cover an
eighth. The options are the default ones.

```stet
room = Room {
  width: 600,
  depth: 400,
  doors: [Door { wall: :south, offset: 100, width: 30 }],
  walking_width: 15,
}

catalog = [
  Object {
    name: "table",
    width: 30,
    depth: 20,
    spot: :in_the_open,
    companions: [
      Companion { object: "chair", relation: :around, count: 6, is_required: true },
      Companion { object: "plate", relation: :on_top, count: 6 },
    ],
  },
  Object { name: "chair", width: 10, depth: 10, access: [:back] },
  Object { name: "plate", width: 5, depth: 5, access: [:front] },
]

plan = furnish.arrange(room, catalog, List.filled(25, Text("table")))
```

**The right answer** is a plan within seconds. README.md gives about 10 s for 100 tables, says that
the default options serve fine grids, and only advises fewer `attempts` for an overfull hall. Here
every table and chair fits.

**The program** took 358 s, and placed 25 tables, 150 chairs and 95 plates. On 400 by 300 cells it
took 144 s. There it takes 3 s if a plate has no access side, and 6 s with `attempts: 1`.

### Gaps for the owner to decide
README.md or NOTES.md names each of these, so they aren't bugs. I tried them all, and each could give
a user a room that they wouldn't accept. The numbers from the second on are cells of 5 cm, with a
walking width of 12, and those layouts were accepted as kept lists.
1. **Furniture may stand between a host and what faces it.** Furnish the demo's living room with a
   sofa, a table and two tall cupboards (4 by 2, any spot, with access at the front). For 92 seeds of
   100, including 0, a cupboard stands between the sofa and its television.
2. **A window only keeps one row of cells clear.** A tall wardrobe, as wide as the window, may stand
   5 cm in front of it.
3. **So does a door that doesn't open inward.** A sofa 28 wide may stand 5 cm in front of a garden
   door that's 40 wide.
4. **Without a `clearance`, most of an access side may be blocked.** A chest may stand flush against
   18 of the 30 cells of a wardrobe's front.
5. **A door may be any amount narrower than the person.** A room whose only door is 5 cm wide counts
   as reachable by someone who's 60 cm wide.
6. **There's no limit to a person's reach.** A kettle at the back of a platform that's 2.5 m deep
   counts as usable from the floor in front.
