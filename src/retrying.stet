// Whether another attempt at the whole room is worth its time. That's judged by counting, and never
// by a clock, so the plan doesn't depend on the machine.

part of attempts

// What becomes of a later attempt.
type Verdict =
  | stop  // No arrangement could meet any of the unmet wishes.
  | skip  // Only optional companions might be gained, and the room is too large for this attempt.
  | make
  | rehearse_first(List<Cast>)  // It's only made if one of the casts can be placed by itself.

// What the attempts could still achieve. `bare` is the room with just the kept objects, and the
// survey of it grows as it's needed.
type Outlook { bare: read Layout, catalog: read Catalog, anchors: [Text], survey: Survey }

fn Outlook.new(bare: Layout, catalog: Catalog, anchors: [Text]) -> Outlook {
  from bare, catalog, anchors

  Outlook { bare, catalog, anchors, survey: Survey(bare, catalog, []) }
}

// Says what to do about an attempt, given the best plan so far. The first rule that applies wins.
fn Outlook.judge(edit self, attempt: Size, best: Plan, rehearsals: Rehearsals) -> Verdict {
  hopes = @find_hopes(best)
  if hopes.is_empty() { return :stop }
  if hopes.any(it => it.rule is not :anchor(_)) and is_affordable(best, attempt) { return :make }

  has_anchor = has_anchors(best, @anchors)
  missing = first_missing(@anchors, has_anchor, hopes)
  if missing.is_empty() { return :skip }

  // An anchor is only worth whole attempts once it has been placed in a rehearsal.
  if missing.any(rank => rehearsals.passed.has(rank)) { return :make }

  for name in @anchors { @survey.add(@bare, @catalog, name) }
  :rehearse_first(missing.map(rank => cast_for(rank, @anchors, has_anchor, @survey)))
}

// The plan's unmet wishes, without those that no arrangement around the kept objects could meet.
fn Outlook.find_hopes(edit self, plan: Plan) -> List<Unmet> {
  var hopes = List<Unmet>()
  for it in plan.unmet {
    if it.rule is :companion(index, wish) {
      host = plan.placements()[index]
      most = relations.most_that_fit(@catalog.get(host.object), @catalog.get(it.object), wish)
      if plan.placements().count(other => other.rule == it.rule) >= most { continue }

      // A survey only knows the floor.
      if wish.relation is :on_top or host.surface is not none {
        hopes.push(it)
        continue
      }
    }

    @survey.add(@bare, @catalog, it.object)
    if not @survey.rules_out(it.object) { hopes.push(it) }
  }

  hopes
}

// An attempt takes time in proportion to the room's cells times its objects. This is a little more
// than a cafe of eight laid tables has, with cells of 5 cm.
const everyday_size = 6_000_000

// Whether the attempt may be made for optional companions alone. A room of twice the everyday size
// gets a quarter of the default attempts. Those that the caller adds to them are all made.
fn is_affordable(plan: Plan, attempt: Size) -> Bool {
  ratio =
    F64(plan.room().width * plan.room().depth) * F64(plan.placements().size) / F64(everyday_size)
  attempt >= default_attempts or F64(attempt) * ratio * ratio < F64(default_attempts)
}

// For each anchor that's hoped for, the rank of the first of its name that the plan lacks.
fn first_missing(anchors: [Text], has_anchor: [Bool], hopes: [Unmet]) -> List<Size> {
  var ranks = List<Size>()
  for rank, name in anchors {
    if has_anchor[rank] or ranks.any(it => anchors[it] == name) { continue }
    if hopes.any(it => it.object == name and it.rule is :anchor(_)) { ranks.push(rank) }
  }

  ranks
}
