// A rehearsal places a missing anchor with just its likeliest rivals. A plan can't gain the anchor
// unless they all fit together, and trying that takes much less than an attempt.

part of attempts

// The anchors of one rehearsal, by their ranks. `members` has the missing one too.
data Cast { missing: Size, members: List<Size> }

// The rivals are the anchors that are more wanted, and have the fewest footholds. They're at most a
// quarter of all the anchors.
fn cast_for(missing: Size, anchors: [Text], has_anchor: [Bool], survey: Survey) -> Cast {
  var rivals = List<(Size, Size)>()
  for rank, name in anchors[..missing] {
    if has_anchor[rank] and survey.foothold_count(name) is some(footholds) {
      rivals.push((footholds, rank))
    }
  }

  likeliest = rivals.sorted().first_items(anchors.size / 4).map(((_, rank)) => rank)
  Cast { missing, members: likeliest + [missing] }
}

// How the rehearsals have gone so far.
type Rehearsals {
  // The ranks of the missing anchors that one has placed.
  passed: Set<Size> = Set(),
  // Whether an attempt has been called off, since none of its casts could be placed.
  has_failed: Bool = false,
}

// How an attempt begins after a rehearsal: the ranks of the anchors that go first, and the random
// numbers with which the cast was placed.
data Opening { leaders: List<Size>, luck: Rng }

// Tries each cast by itself, in the order of the steps, until all of one is placed.
fn Rehearsals.run(
  edit self,
  start: Layout,
  catalog: Catalog,
  steps: [Step],
  casts: [Cast],
  effort: Size,
  edit rng: Rng,
) -> Opening? {
  proved require catalog.is_from(start.objects)
    and are_groups_whole(start.objects, start.placements)

  for Cast { missing, members } in casts {
    luck = copy rng
    if places_all(start, catalog, steps.filter(it => members.has(it.rank)), effort, edit rng) {
      @passed.add(missing)

      // If that took luck, the cast has to lead. Otherwise the usual order does better.
      return Opening { leaders: if @has_failed { members } else { [] }, luck }
    }
  }

  @has_failed = true
  none
}

fn places_all(start: Layout, catalog: Catalog, steps: [Step], effort: Size, edit rng: Rng) -> Bool {
  proved require catalog.is_from(start.objects)
    and are_groups_whole(start.objects, start.placements)

  var layout = copy start
  for step in steps {
    wish = Wish.of_anchor(layout, catalog, step.anchor, step.taste, edit rng)
    if grant(edit layout, catalog, wish, effort, edit rng) is not none { return false }
  }

  true
}
