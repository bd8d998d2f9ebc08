// Which measures still take something away from shoppers. One is *in effect* if it's in place or
// permanent, or if it was folded into one that's in effect, since the two record the same switch.
part of state

// Returns the `reading.key` of what shoppers can't do, for each measure that's in effect.
fn State.collect_wordings_in_effect(self) -> Set<Text> {
  claim every wording: Text { result.has(wording) == @shoppers_still_cannot(wording) }

  var wordings = Set<Text>(), answers = Map<Text, Bool>()
  measures = @measures.all().to_list()
  for done, (id, measure) in measures {
    invariant every key, answer in answers { answer == @is_in_effect(key) }
    invariant every wording: Text {
      wordings.has(wording) == any (key, it) in measures[..done] {
        @is_in_effect(key)
          and it.details.notice is some(written)
          and reading.key(written.shoppers_cannot) == wording
      }
    }

    notice = measure.details.notice else continue
    is_in_effect = @follow_folds(id, edit answers)
    if is_in_effect { wordings.add(reading.key(notice.shoppers_cannot)) }
  }

  wordings
}

// Follows any folds to the last measure that was kept, and returns whether that's in place or
// permanent. Folds can't make a ring, since each is into a measure that's on the board. `answers`
// has the result for each measure so far, so that no fold is followed twice.
fn State.follow_folds(self, id: Str, edit answers: Map<Text, Bool>) -> Bool {
  proved require every key, answer in answers { answer == @is_in_effect(key) }
  claim every key, answer in answers { answer == @is_in_effect(key) }
  claim result == @is_in_effect(id)

  var last = Text(id), passed = List<Text>()
  while not answers.has(last) {
    invariant every key, answer in answers { answer == @is_in_effect(key) }
    invariant @is_in_effect(last) == @is_in_effect(id)
    invariant every key in passed { @is_in_effect(key) == @is_in_effect(id) }

    measure = @measures.get(last)
    if measure?.status == :withdrawn and measure?.decision?.folded_into is some(kept_id) {
      proof extra_is_in_effect_with_kept(self, last, kept_id)
      passed.push(last)
      last = kept_id
    } else {
      answers[last] = measure?.status is some(:in_place | :ready | :permanent)
    }
  }

  is_in_effect = answers[last]
  for key in passed {
    invariant every other, answer in answers { answer == @is_in_effect(other) }

    answers[key] = is_in_effect
  }

  is_in_effect
}

// ## For claims

// Whether a measure that's in effect has this wording, which is a `reading.key`.
pub spec fn State.shoppers_still_cannot(self, wording: Str) -> Bool {
  any (id, measure) in @saved_measures() {
    @is_in_effect(id)
      and measure.details.notice is some(written)
      and reading.key(written.shoppers_cannot) == wording
  }
}

pub spec fn State.is_in_effect(self, id: Str) -> Bool {
  any folds: Folds { @reaches_live_measure(id, folds) }
}

// This is a record so that an `any` over it has no limit.
pub spec data Folds { count: Int }

// Whether exactly that many folds lead from this measure to one that's in place or permanent.
pub spec fn State.reaches_live_measure(self, id: Str, folds: Folds) -> Bool {
  decreases max(folds.count, 0)

  measure = @saved_measure(id) else return false
  if measure.status is :withdrawn and measure.decision?.folded_into is some(kept_id) {
    folds.count > 0 and @reaches_live_measure(kept_id, Folds { count: folds.count - 1 })
  } else {
    folds.count == 0 and measure.status is :in_place | :ready | :permanent
  }
}

// ## For the proof

proof fn extra_is_in_effect_with_kept(db: State, extra_id: Str, kept_id: Str) {
  require db.saved_measure(extra_id) is some(measure)
    and measure.status is :withdrawn
    and measure.decision?.folded_into == kept_id
  claim db.is_in_effect(extra_id) == db.is_in_effect(kept_id)

  prove every folds: Folds {
    if db.reaches_live_measure(kept_id, folds) { db.is_in_effect(extra_id) }
  } by {
    prove db.reaches_live_measure(extra_id, Folds { count: folds.count + 1 })
  }
}
