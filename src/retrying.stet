// Whether another attempt at the whole room is worth its time. That's judged by counting, and never
// by a clock, so the plan doesn't depend on the machine.

part of attempts

// An attempt takes time in proportion to the room's cells times its objects. This is a little more
// than a cafe of eight laid tables has, with cells of 5 cm.
const everyday_size = 6_000_000

// Whether the attempt may be made for optional companions alone. A room of twice the everyday size
// gets a quarter of the default attempts. Those that the caller adds to them are all made.
fn is_affordable(plan: Plan, attempt: Size) -> Bool {
  ratio =
    F64(plan.room().width * plan.room().depth) * F64(plan.placements().size) / F64(everyday_size)
  attempt >= default_attempts or F64(attempt) * ratio * ratio < F64(default_attempts)
}

// The plan's unmet wishes, without those that no arrangement around the kept objects could meet.
fn hopes_of(plan: Plan, bare: Layout, catalog: Catalog, edit survey: Survey) -> List<Unmet> {
  var hopes = List<Unmet>()
  for it in plan.unmet {
    if it.rule is :companion(index, wish) {
      host = plan.placements()[index]
      most = relations.most_that_fit(catalog.get(host.object), catalog.get(it.object), wish)
      if plan.placements().count(other => other.rule == it.rule) >= most { continue }

      // A survey only knows the floor.
      if wish.relation is :on_top or host.surface is not none {
        hopes.push(it)
        continue
      }
    }

    if survey.has_place(bare, catalog, it.object) { hopes.push(it) }
  }

  hopes
}

// For each anchor that's hoped for, the rank of the first of its name that the plan lacks.
fn first_missing(anchors: [Text], has_anchor: [Bool], hopes: [Unmet]) -> List<Size> {
  var ranks = List<Size>()
  for rank, name in anchors {
    if has_anchor[rank] or ranks.any(it => anchors[it] == name) { continue }
    if hopes.any(it => it.object == name and it.rule is :anchor(_)) { ranks.push(rank) }
  }

  ranks
}

// The ranks of a missing anchor and of its likeliest rivals: those that are more wanted, and have
// the fewest footholds. A plan can't gain it unless they all fit together. There are at most a
// quarter as many rivals as anchors, so trying them takes much less than an attempt.
fn leaders_for(missing: Size, steps: [Step], has_anchor: [Bool], survey: Survey) -> List<Size> {
  rivals = steps.filter_map(step => {
    footholds = try survey.foothold_count(step.anchor)
    if step.rank < missing and has_anchor[step.rank] { (footholds, step.rank) } else { none }
  })

  rivals.sorted().first_items(steps.size / 4).map(((_, rank)) => rank) + [missing]
}

// Tries each list of leaders by itself, and returns the first whose anchors are all placed. It
// moves those to the front of the steps, and leaves `rng` so that an attempt places them in the
// same way.
fn rehearse(
  start: Layout,
  catalog: Catalog,
  edit steps: List<Step>,
  leads: [List<Size>],
  effort: Size,
  edit rng: Rng,
) -> Size? {
  proved require catalog.is_from(start.objects)
    and are_groups_whole(start.objects, start.placements)
  claim every name: Text {
    names_in(steps).count_of(name) == names_in(old steps).count_of(name)
  }

  for index, leaders in leads {
    luck = copy rng
    if places_all(start, catalog, steps.filter(it => leaders.has(it.rank)), effort, edit rng) {
      steps.sort_by(it => not leaders.has(it.rank))
      rng = luck
      return index
    }
  }

  none
}

fn places_all(start: Layout, catalog: Catalog, steps: [Step], effort: Size, edit rng: Rng) -> Bool {
  proved require catalog.is_from(start.objects)
    and are_groups_whole(start.objects, start.placements)

  var layout = copy start
  for step in steps {
    wish = Wish.of_anchor(layout, catalog, step.anchor, step.taste, edit rng)
    if grant(edit layout, catalog, wish, effort, edit rng) is not none { return false }
  }

  true
}
