import ../rows { MeasureDetails }

fn saved_in(db: State, id: Str) -> Measure { db.measures.get(id) else panic("it's in the sample") }

fn force_folding_away(edit db: State, extra_id: Str, kept_id: Str) {
  decision = Decision { ..decision_by("ann", note: ""), folded_into: kept_id }
  folded = Measure { ..saved_in(db, extra_id), status: :withdrawn, decision }
  force_measure(edit db, extra_id, folded, event: Event.folded_into(kept_id))
}

fn force_taking_in(edit db: State, extra_id: Str, kept_id: Str, gained: List<Text>) {
  var kept = saved_in(db, kept_id)
  made = Stamp { user_id: "ann", at: now }
  kept.links.extend(gained.map(problem_id => Link { problem_id, made }))
  force_measure(edit db, kept_id, kept, event: Event.took_in(extra_id, gained))
}

fn force_fold(edit db: State, extra_id: Str, kept_id: Str, gained: List<Text>) {
  force_taking_in(edit db, extra_id, kept_id, gained)
  force_folding_away(edit db, extra_id, kept_id)
}

const fold_rule = "a fold happens whole, and the kept measure has every problem that either had"

test "a fold happens whole, and the kept measure has every problem that either had" {
  expect broken_rule(:engineer, db => force_fold(edit db, "needed", "left over", ["open"])) == ""
  expect broken_rule(:lead, db => force_fold(edit db, "needed", "left over", [])) == fold_rule
  expect broken_rule(:lead, db => force_folding_away(edit db, "left over", "needed")) == fold_rule
  expect broken_rule(:lead, db => force_taking_in(edit db, "left over", "needed", [])) == fold_rule
  expect broken_rule(:lead, db => {
    force_folding_away(edit db, "left over", "needed")
    force_measure(edit db, "needed", saved_in(db, "needed"), event: Event.took_in("bo's", []))
  }) == fold_rule
}

test "a fold takes two different measures that are both on the board" {
  expect broken_rule(:lead, db => force_fold(edit db, "needed", "needed", [])) == fold_rule
  gone = each("put back", "permanent", "withdrawn")
  expect broken_rule(:lead, db => force_fold(edit db, "left over", gone, [])) == fold_rule
  expect broken_rule(:lead, db => force_fold(edit db, gone, "left over", []))
    == if gone == "withdrawn" { step_rule } else { fold_rule }
}

test "a fold doesn't come with an unlinking or an edit of the kept measure" {
  was = saved_in(sample(), "needed")
  details = MeasureDetails { ..was.details, title: "Hid wallets" }
  (changed, event) = each(
    (measure(["closed"]), Event.unlinked("open")),
    (Measure { ..was, details }, Event.edited_measure(was.details, details)),
  )
  expect broken_rule(:lead, db => {
    force_folding_away(edit db, "left over", "needed")
    db.history.put(("needed", "1"), Entry { ..entry_by("ann"), event: :took_in("left over", []) })
    force_measure(edit db, "needed", changed, event: event)
  }) == fold_rule
}

test "a fold doesn't withdraw a measure that's marked ready, or support's only notice" {
  rule = "a fold doesn't withdraw a measure that's marked ready, or support's only notice"
  expect broken_rule(:lead, db => force_fold(edit db, "needed", "noticed", ["closed"])) == ""
  expect broken_rule(:lead, db => force_fold(edit db, each("ready", "noticed"), "needed", []))
    == rule
}

test "a fold is no way round the rules for withdrawing" {
  expect broken_rule(:engineer, db => force_fold(edit db, "ann linked", "needed", []))
    == "only the lead withdraws someone else's measure"
  expect broken_rule(:engineer, db => force_fold(edit db, "left over", "needed", []))
    == "a left-over measure leaves the board only by being put back, or by the lead's decision"

  decision = Decision { ..decision_by("ann", note: ""), folded_into: "needed" }
  passed_off = Measure { ..measure(["closed"], :withdrawn), decision }
  expect broken_by_saving(:lead, "left over", passed_off) == step_rule
}
