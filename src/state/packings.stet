// Beginning a packing, and saving it unless it's stale.
part of state

// Returns the revision at which a packing begins. It has to be taken before the feed is asked.
pub fn State.begin_packing(edit self) -> Int {
  claim old @last_revision < result <= @last_revision
  claim identical(self, State { ..old self, last_revision: @last_revision })

  // It's in time for every break, until something happens to that break.
  claim if (old self).has_known_revisions() {
    every key: (Date, Text) {
      if @breaks.row(key) is not none {
        @is_in_time(key, result, is_settled: true) and @is_in_time(key, result, is_settled: false)
      }
    }
  }

  @new_revision()
}

// Saves an attempt to pack a break, unless it's stale. Returns whether the break is now as the
// attempt says. `began` is from `begin_packing`.
pub fn State.save_attempt(edit self, date: Date, id: Str, attempt: Break, began: Int) -> Bool {
  require began <= @last_revision

  // A stale attempt changes nothing. `State.rules` says when one becomes stale.
  claim if (old self).is_stale((date, id), began, attempt.outcome.is_settled()) {
    identical(self, old self)
  }

  // One that's up to date is saved.
  claim if (old self).is_up_to_date((date, id), attempt, began) { result }
  claim result == @has_saved((date, id), attempt)
  claim @breaks.differs_only_at(old @breaks, (date, id)) and keeps_plans(old self, self)

  // Of settled attempts, the last to begin stands. If it ends first, it makes the earlier ones
  // stale, even if it only confirms what was saved. If it ends last, they haven't got in its way.
  claim if (old self).is_up_to_date((date, id), attempt, began) and attempt.outcome.is_settled() {
    @has_settled((date, id), began, ended: old @last_revision)
  }

  claim leaves_later_in_time(old self, self, began)

  // One that isn't settled is in nobody's way.
  claim if not attempt.outcome.is_settled() { keeps_revisions(old self, self, (date, id)) }

  current = @breaks.get((date, id)) else return false
  if not current.has_same_plan(attempt) { return false }

  // A settled attempt gives way to one that began after it, and any other to one that ended after
  // it began. Both give way to an edit.
  is_settled = attempt.outcome.is_settled()
  if began <= (if is_settled { current.as_of } else { current.revision }) {
    return current.outcome == attempt.outcome
  }

  // An attempt that got no answer keeps the revisions, so it isn't in the way of one that does.
  row = Break { ..current, outcome: attempt.outcome }
  @breaks.put(
    (date, id),
    if is_settled { Break { ..row, revision: @new_revision(), as_of: began } } else { row },
  )
  true
}

spec fn State.is_up_to_date(self, key: (Date, Text), attempt: Break, began: Int) -> Bool {
  have_same_plan(@breaks.row(key), attempt)
    and @is_in_time(key, began, attempt.outcome.is_settled())
}

spec fn State.has_saved(self, key: (Date, Text), attempt: Break) -> Bool {
  have_same_plan(@breaks.row(key), attempt) and @breaks.row(key)?.outcome == attempt.outcome
}

// Every packing that began no later than `began` is stale. So is every one that began by `ended`,
// unless the feed settles it.
spec fn State.has_settled(self, key: (Date, Text), began: Int, ended: Int) -> Bool {
  every other: Int {
    (if other <= began { @is_stale(key, other, is_settled: true) })
      and (if other <= ended { @is_stale(key, other, is_settled: false) })
  }
}

// A packing that began after `began`, and that the feed settles, can be saved if it could before.
spec fn leaves_later_in_time(before: State, after: State, began: Int) -> Bool {
  every key: (Date, Text) {
    every later: Int {
      if later > began and before.is_in_time(key, later, is_settled: true) {
        after.is_in_time(key, later, is_settled: true)
      }
    }
  }
}

spec fn keeps_revisions(before: State, after: State, key: (Date, Text)) -> Bool {
  after.breaks.row(key)?.revision == before.breaks.row(key)?.revision
    and after.breaks.row(key)?.as_of == before.breaks.row(key)?.as_of
}

// No break is added, edited or deleted, and one that's settled gets a new revision.
spec fn keeps_plans(before: State, after: State) -> Bool {
  before.last_revision <= after.last_revision and every key: (Date, Text) {
    was = before.breaks.row(key)
    after.breaks.row(key) == was
      or (after.breaks.row(key) is some(now)
        and have_same_plan(was, now)
        and (was?.as_of == now.as_of or (was?.as_of else 0) < now.as_of <= after.last_revision)
        and (before.last_revision < now.revision <= after.last_revision
          or (was?.revision == now.revision and not now.outcome.is_settled())))
  }
}

// Saves those of a day's attempts that aren't stale.
pub fn State.save_attempts(edit self, date: Date, attempts: [(Text, Break)], began: Int) {
  require began <= @last_revision
  claim keeps_plans(old self, self) and ignores_stale(old self, self, date, attempts, began)
  claim leaves_later_in_time(old self, self, began)
  claim if attempts.all_distinct(each => each.0) {
    saves_the_rest(old self, self, date, attempts, began)
  }

  for at, (id, attempt) in attempts {
    invariant keeps_plans(old self, self)
      and ignores_stale(old self, self, date, attempts[..at], began)
      and leaves_later_in_time(old self, self, began)

    // Each attempt is for another break, so none undoes an earlier one or makes a later one stale.
    invariant if attempts.all_distinct(each => each.0) {
      saves_the_rest(old self, self, date, attempts[..at], began)
    }

    _ = @save_attempt(date, id, attempt, began)
  }
}

// A break only changes if there's an attempt for it that isn't stale.
spec fn ignores_stale(
  before: State,
  after: State,
  date: Date,
  attempts: [(Text, Break)],
  began: Int,
) -> Bool {
  every key: (Date, Text) {
    after.breaks.row(key) == before.breaks.row(key) or any (id, attempt) in attempts {
      key == (date, id) and not before.is_stale(key, began, attempt.outcome.is_settled())
    }
  }
}

// Every attempt that's up to date is saved.
spec fn saves_the_rest(
  before: State,
  after: State,
  date: Date,
  attempts: [(Text, Break)],
  began: Int,
) -> Bool {
  every (id, attempt) in attempts {
    if before.is_up_to_date((date, id), attempt, began) {
      after.has_saved((date, id), attempt)
        and if attempt.outcome.is_settled() {
          after.has_settled((date, id), began, ended: before.last_revision)
        } else {
          keeps_revisions(before, after, (date, id))
        }
    }
  }
}
