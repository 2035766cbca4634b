// Beginning a packing, and saving it unless it's stale. revisions.stet says when it is.
part of state

// Returns the revision at which a packing begins. It has to be taken before the feed is asked.
pub fn State.begin_packing(edit self) -> Int {
  claim old @last_revision < result <= @last_revision
  claim identical(self, State { ..old self, last_revision: @last_revision })

  // It isn't stale for any break, until something happens to that break.
  claim if (old self).has_known_revisions() {
    every key: (Date, Text) {
      if @breaks.row(key) is not none {
        not @is_stale(key, result, is_settled: true)
          and not @is_stale(key, result, is_settled: false)
      }
    }
  }

  @new_revision()
}

// Saves a packing, unless it's stale. Returns whether its break is now as the packing says. `began`
// is from `begin_packing`.
pub fn State.save_packing(edit self, date: Date, packing: Packing, began: Int) -> Bool {
  require began <= @last_revision

  // A stale packing changes nothing.
  claim if (old self).is_stale((date, packing.break_id), began, packing.outcome.is_settled()) {
    identical(self, old self)
  }

  // Any other is saved, and changes only its break's outcome and revisions.
  claim if (old self).must_save(date, packing, began) { result }
  claim result == @has_saved(date, packing)
  claim @breaks.differs_only_at(old @breaks, (date, packing.break_id))
  claim keeps_plans(old self, self) and moves_revisions_on(old self, self)

  // Of settled packings, the last to begin stands. If it ends first, it makes the earlier ones
  // stale, even if it only confirms what was saved. If it ends last, they haven't got in its way.
  claim if (old self).must_save(date, packing, began) and packing.outcome.is_settled() {
    @has_settled((date, packing.break_id), began, ended: old @last_revision)
  }

  claim spares_later_packings(old self, self, began)

  // One that isn't settled is in nobody's way.
  claim if not packing.outcome.is_settled() {
    keeps_revisions(old self, self, (date, packing.break_id))
  }

  current = @breaks.get((date, packing.break_id)) else return false
  if current.slot != packing.slot or current.spots != packing.spots { return false }

  is_settled = packing.outcome.is_settled()
  if began <= (if is_settled { current.update_began } else { current.update_ended }) {
    return current.outcome == packing.outcome
  }

  row = Break { ..current, outcome: packing.outcome }
  @breaks.put(
    (date, packing.break_id),
    if is_settled {
      Break { ..row, update_began: began, update_ended: @new_revision() }
    } else {
      row
    },
  )
  true
}

spec fn State.must_save(self, date: Date, packing: Packing, began: Int) -> Bool {
  is_for_plan(packing, @breaks.row((date, packing.break_id)))
    and not @is_stale((date, packing.break_id), began, packing.outcome.is_settled())
}

spec fn State.has_saved(self, date: Date, packing: Packing) -> Bool {
  row = @breaks.row((date, packing.break_id))
  is_for_plan(packing, row) and row?.outcome == packing.outcome
}

spec fn is_for_plan(packing: Packing, row: Break?) -> Bool {
  row is some(one) and one.slot == packing.slot and one.spots == packing.spots
}

// Every packing that began no later than `began` is stale. So is every one that began by `ended`,
// unless the feed settles it.
spec fn State.has_settled(self, key: (Date, Text), began: Int, ended: Int) -> Bool {
  every other: Int {
    (if other <= began { @is_stale(key, other, is_settled: true) })
      and (if other <= ended { @is_stale(key, other, is_settled: false) })
  }
}

// No settled packing that began after `began` is made stale.
spec fn spares_later_packings(before: State, after: State, began: Int) -> Bool {
  every key: (Date, Text) {
    every later: Int {
      if later > began and not before.is_stale(key, later, is_settled: true) {
        not after.is_stale(key, later, is_settled: true)
      }
    }
  }
}

spec fn keeps_revisions(before: State, after: State, key: (Date, Text)) -> Bool {
  after.breaks.row(key)?.update_ended == before.breaks.row(key)?.update_ended
    and after.breaks.row(key)?.update_began == before.breaks.row(key)?.update_began
}

// No break is added, edited or deleted.
spec fn keeps_plans(before: State, after: State) -> Bool {
  every key: (Date, Text) {
    after.breaks.row(key) == before.breaks.row(key)
      or (after.breaks.row(key) is some(now) and have_same_plan(before.breaks.row(key), now))
  }
}

// Revisions only move on, to ones that have been given out, and a break that's settled ends at a
// new one.
spec fn moves_revisions_on(before: State, after: State) -> Bool {
  before.last_revision <= after.last_revision and every key: (Date, Text) {
    if before.breaks.row(key) is some(was) and after.breaks.row(key) is some(now) and now != was {
      (was.update_began == now.update_began
          or was.update_began < now.update_began <= after.last_revision)
        and (before.last_revision < now.update_ended <= after.last_revision
          or (was.update_ended == now.update_ended and not now.outcome.is_settled()))
    }
  }
}

// Saves those of a day's packings that aren't stale.
pub fn State.save_packings(edit self, date: Date, packings: [Packing], began: Int) {
  require began <= @last_revision
  claim keeps_plans(old self, self) and moves_revisions_on(old self, self)
  claim ignores_stale(old self, self, date, packings, began)
  claim spares_later_packings(old self, self, began)
  claim if packings.all_distinct(each => each.break_id) {
    saves_the_rest(old self, self, date, packings, began)
  }

  for at, packing in packings {
    invariant keeps_plans(old self, self)
      and moves_revisions_on(old self, self)
      and ignores_stale(old self, self, date, packings[..at], began)
      and spares_later_packings(old self, self, began)

    // Each packing is for another break, so none undoes an earlier one or makes a later one stale.
    invariant if packings.all_distinct(each => each.break_id) {
      saves_the_rest(old self, self, date, packings[..at], began)
    }

    _ = @save_packing(date, packing, began)
  }
}

// A break only changes if there's a packing of it that isn't stale.
spec fn ignores_stale(
  before: State,
  after: State,
  date: Date,
  packings: [Packing],
  began: Int,
) -> Bool {
  every key: (Date, Text) {
    after.breaks.row(key) == before.breaks.row(key) or any packing in packings {
      key == (date, packing.break_id)
        and not before.is_stale(key, began, packing.outcome.is_settled())
    }
  }
}

spec fn saves_the_rest(
  before: State,
  after: State,
  date: Date,
  packings: [Packing],
  began: Int,
) -> Bool {
  every packing in packings {
    if before.must_save(date, packing, began) {
      after.has_saved(date, packing)
        and if packing.outcome.is_settled() {
          after.has_settled((date, packing.break_id), began, ended: before.last_revision)
        } else {
          keeps_revisions(before, after, (date, packing.break_id))
        }
    }
  }
}
