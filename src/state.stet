// The stored schedule, and the rules that every change to it has to pass.
import error
import time { Date }
import server/saved_state { Tx }
import server/store
import ./breaks { Break, SpotList }
import ./fillers { DayFillers, FillerList }
import ./shifting { Shift }
import ./slot { Slot }
import ./timecode { DayFrame }

const max_breaks_per_day = 500

// A break's key is its date and its id.
pub type State {
  pub readonly breaks: store.Table<(Date, Text), Break> = store.Table(),
  last_revision: Int = 0,
  // Where packing a day carries on, if its last request ran out of time.
  resume_points: store.Table<Date, DayFrame> = store.Table(),
  fillers: store.Table<Date, DayFillers> = store.Table(),
}

pub State is store.Tables

pub const database = saved_state.Database<State>.new()

// A day's breaks with their ids, in airing order.
pub fn State.breaks_on(self, date: Date) -> List<(Text, Break)> {
  claim every (id, row) in result { @breaks.row((date, id)) == row }
  claim result.all_distinct(listed => listed.0)
  claim every id: Text {
    if @breaks.row((date, id)) is not none {
      any listed in result { listed.0 == id }
    }
  }

  claim every at in 1..result.size { result[at - 1].1.slot.start <= result[at].1.slot.start }

  var rows = List<(Text, Break)>()
  for row in @breaks.all().under(date) {
    invariant every listed in rows { @breaks.row((date, listed.0)) == listed.1 }
    invariant rows.all_distinct(listed => listed.0)
    invariant every listed in rows { _rest.rows_left().get((date, listed.0)) is none }
    invariant every id: Text {
      if @breaks.row((date, id)) is not none and _rest.rows_left().get((date, id)) is none {
        any listed in rows { listed.0 == id }
      }
    }

    rows.push((copy row.key().1, row.value()))
  }

  spec unsorted = rows
  rows.sort_by(((_, row)) => row.slot.start)
  proof permutation_distinct(unsorted, rows, listed => listed.0)
  rows
}

// A day's breaks that aren't packed, in the order that the feed is asked about them. That begins at
// the day's resume point and wraps around, so that early breaks can't use up every request's time.
pub fn State.waiting_on(self, date: Date) -> List<(Text, Break)> {
  claim every (id, row) in result {
    @breaks.row((date, id)) == row and row.outcome is not :packed(_)
  }

  claim every id: Text {
    if @breaks.row((date, id)) is some(row) and row.outcome is not :packed(_) {
      any listed in result { listed.0 == id }
    }
  }

  from = @resume_points.get(date) else 0
  waiting = @breaks_on(date).filter(((_, row)) => row.outcome is not :packed(_))
  waiting.filter(((_, row)) => row.slot.start >= from)
    + waiting.filter(((_, row)) => row.slot.start < from)
}

pub fn State.set_resume_point(edit self, date: Date, start: DayFrame?) {
  if start is some(frame) { @resume_points.put(date, frame) } else { @resume_points.remove(date) }
}

// Adds or edits a break, which makes it pending, and returns it. Saving it unchanged does nothing.
pub fn State.save_plan(edit self, date: Date, id: Str, slot: Slot, spots: SpotList) -> Break {
  // It's only refused if the day is full or another break is in the way.
  spec was = (old @breaks).row((date, id))
  claim succeeds
    == (was?.slot == slot
      or ((old self).has_room_for(date, id) and (old self).is_clear(date, slot, apart_from: id)))

  claim @breaks.differs_only_at(old @breaks, (date, id))
  claim if succeeds {
    result.slot == slot and result.spots == spots and @breaks.row((date, id)) == result
  }

  claim if fails or have_same_plan(was, result) {
    identical(self, old self)
  } else {
    result.outcome == :pending and old @last_revision < result.revision <= @last_revision
  }

  // allow(slow-guard): a pending break has no lengths to loop over
  plan = Break { slot, spots }
  current = @breaks.get((date, id))
  if current is some(same) and same.has_same_plan(plan) { return same }
  if current is none and @breaks.count_under(date) >= max_breaks_per_day {
    fail error.conflict("The day has 500 breaks.")
  }

  if current?.slot != slot and not @is_free(date, slot, apart_from: id) {
    fail error.conflict("That slot overlaps another break.")
  }

  row = @revised(plan)
  @breaks.put((date, id), row)
  row
}

pub fn State.delete(edit self, date: Date, id: Str) {
  // That break goes, and no other.
  claim succeeds == ((old @breaks).row((date, id)) is not none)
  claim @breaks.row((date, id)) is none and @breaks.differs_only_at(old @breaks, (date, id))

  if not @breaks.has((date, id)) { fail error.not_found() }
  @breaks.remove((date, id))
}

// Moves all of a shift's breaks, or fails and moves none. Each gets a new revision, so an attempt
// to pack it that began before the shift is stale.
pub fn State.shift(edit self, date: Date, shift: Shift) {
  // It's only refused if a break would leave the day, or overlap or pass another. Then none moves.
  claim succeeds == (old self).has_room_to_shift(date, shift)
  claim if fails { identical(self, old self) }

  // Otherwise each of its breaks moves by just that many frames, and nothing else about it changes.
  claim if succeeds {
    every key: (Date, Text) { is_shifted(old self, self, date, shift, key) }
  }

  // No break ever comes to air ahead of one that it followed.
  claim keeps_order(old self, self)

  claim every day: Date {
    @breaks.count_in(:under(day)) == (old @breaks).count_in(:under(day))
  }

  claim identical(@fillers, old @fillers) and @last_revision >= old @last_revision

  // One with nothing to move changes nothing.
  claim if every id: Text {
    if (old @breaks).row((date, id)) is some(row) {
      shift.frames == 0 or row.slot.start < shift.from
    }
  } {
    identical(self, old self)
  }

  rows = @breaks_on(date)
  current = rows.map(((_, row)) => row.slot)
  slots = shift.applied_to(current)
  if slots == current { return }
  for at, (id, row) in rows {
    invariant every done in 0..at {
      is_shifted(old self, self, date, shift, (date, rows[done].0))
    }

    invariant every key: (Date, Text) {
      @breaks.row(key) == (old @breaks).row(key)
        or any done in 0..at { key == (date, rows[done].0) }
    }

    if slots[at] == row.slot { continue }
    @breaks.put((date, id), @revised(Break { ..row, slot: slots[at] }))
  }

  // The break that packing was to carry on from keeps its turn.
  if @resume_points.get(date) is some(point) {
    next = current.find_where(slot => slot.start >= point)
    @set_resume_point(date, next.map(at => slots[at].start))
  }
}

// Returns the revision at which a packing begins. It has to be taken before the feed is asked.
pub fn State.begin_packing(edit self) -> Int {
  claim old @last_revision < result <= @last_revision
  claim identical(self, State { ..old self, last_revision: @last_revision })

  // It's in time for every break, until something happens to that break.
  claim if (old self).has_known_revisions() {
    every key: (Date, Text) {
      if @breaks.row(key) is not none {
        @is_in_time(key, result, is_settled: true) and @is_in_time(key, result, is_settled: false)
      }
    }
  }

  @new_revision()
}

// Saves an attempt to pack a break, unless it's stale. Returns whether the break is now as the
// attempt says. `began` is from `begin_packing`.
pub fn State.save_attempt(edit self, date: Date, id: Str, attempt: Break, began: Int) -> Bool {
  require began <= @last_revision

  // A stale attempt changes nothing. `State.rules` says when one becomes stale.
  claim if (old self).is_stale((date, id), began, attempt.outcome.is_settled()) {
    identical(self, old self)
  }

  // One that's up to date is saved.
  claim if (old self).is_up_to_date((date, id), attempt, began) { result }
  claim result == @has_saved((date, id), attempt)
  claim @breaks.differs_only_at(old @breaks, (date, id)) and keeps_plans(old self, self)

  // Of settled attempts, the last to begin stands. If it ends first, it makes the earlier ones
  // stale, even if it only confirms what was saved. If it ends last, they haven't got in its way.
  claim if (old self).is_up_to_date((date, id), attempt, began) and attempt.outcome.is_settled() {
    @has_settled((date, id), began, ended: old @last_revision)
  }

  claim leaves_later_in_time(old self, self, began)

  // One that isn't settled is in nobody's way.
  claim if not attempt.outcome.is_settled() { keeps_revisions(old self, self, (date, id)) }

  current = @breaks.get((date, id)) else return false
  if not current.has_same_plan(attempt) { return false }

  // A settled attempt gives way to one that began after it, and any other to one that ended after
  // it began. Both give way to an edit.
  is_settled = attempt.outcome.is_settled()
  if began <= (if is_settled { current.as_of } else { current.revision }) {
    return current.outcome == attempt.outcome
  }

  // An attempt that got no answer keeps the revisions, so it isn't in the way of one that does.
  row = Break { ..current, outcome: attempt.outcome }
  @breaks.put(
    (date, id),
    if is_settled { Break { ..row, revision: @new_revision(), as_of: began } } else { row },
  )
  true
}

// Saves those of a day's attempts that aren't stale.
pub fn State.save_attempts(edit self, date: Date, attempts: [(Text, Break)], began: Int) {
  require began <= @last_revision
  claim keeps_plans(old self, self) and ignores_stale(old self, self, date, attempts, began)
  claim leaves_later_in_time(old self, self, began)
  claim if attempts.all_distinct(each => each.0) {
    saves_the_rest(old self, self, date, attempts, began)
  }

  for at, (id, attempt) in attempts {
    invariant keeps_plans(old self, self)
      and ignores_stale(old self, self, date, attempts[..at], began)
      and leaves_later_in_time(old self, self, began)

    // Each attempt is for another break, so none undoes an earlier one or makes a later one stale.
    invariant if attempts.all_distinct(each => each.0) {
      saves_the_rest(old self, self, date, attempts[..at], began)
    }

    _ = @save_attempt(date, id, attempt, began)
  }
}

pub fn State.fillers_on(self, date: Date) -> DayFillers { @fillers.get(date) else DayFillers {} }

// Saves a day's list, unless it has been saved or deleted since it had `seen_revision`.
pub fn State.save_fillers(edit self, date: Date, list: FillerList, seen_revision: Int) {
  claim succeeds == ((old self).fillers_on(date).revision == seen_revision)
  claim if succeeds { @fillers_on(date).list == some(list) } else { identical(self, old self) }
  claim if succeeds { @fillers_on(date).revision > seen_revision }
  claim changes_only_fillers(old self, self, date)

  if @fillers_on(date).revision != seen_revision {
    fail error.conflict("The day's fillers changed while these were being saved.", code: "changed")
  }

  @fillers.put(date, DayFillers { list, revision: seen_revision + 1 })
}

pub fn State.delete_fillers(edit self, date: Date) {
  claim succeeds == ((old self).fillers_on(date).list is not none)
  claim @fillers_on(date).list is none and changes_only_fillers(old self, self, date)

  current = @fillers_on(date)
  if current.list is none { fail error.not_found() }
  @fillers.put(date, DayFillers { list: none, revision: current.revision + 1 })
}

fn State.new_revision(edit self) -> Int {
  @last_revision += 1
  @last_revision
}

// A break that has just been added, edited or shifted, so that every packing under way is stale.
fn State.revised(edit self, take row: Break) -> Break {
  revision = @new_revision()
  Break { ..row, revision, as_of: revision }
}

fn State.is_free(self, date: Date, slot: Slot, apart_from: Str) -> Bool {
  claim result == @is_clear(date, slot, apart_from)

  for row in @breaks.all().under(date) {
    (_, id) = row.key()
    if id != apart_from and row.read(other => other.slot.overlaps(slot)) {
      prove @breaks.row((date, id)) is some(other) and other.slot.overlaps(slot)
      return false
    }
  }

  true
}

pub State is saved_state.Stored {
  fn rules(before: State, after: State, edit tx: Tx) {
    State { breaks, last_revision, resume_points: _, fillers } = after

    within_limit = breaks.all_changes(before.breaks, ((date, _), old_row, _) => {
      old_row is not none or breaks.count_under(date) <= max_breaks_per_day
    })

    kept_within_limit = tx.keeps_rule("a day has at most 500 breaks", within_limit)
    proved require kept_within_limit

    no_overlap = breaks.all_changes(before.breaks, ((date, id), old_row, new_row) => {
      row = new_row else return true
      old_row?.slot == row.slot or after.is_free(date, row.slot, apart_from: id)
    })

    kept_no_overlap = tx.keeps_rule("no two breaks overlap", no_overlap)
    proved require kept_no_overlap

    edits_unpack = breaks.all_changes(before.breaks, (_, old_row, new_row) => {
      row = new_row else return true
      if row.outcome == :pending { return true }
      was = old_row else return false
      was.has_same_plan(row) or was.is_same_but_for_start(row)
    })

    kept_edits_unpack =
      tx.keeps_rule("a new or edited break is pending, unless only its start moved", edits_unpack)
    proved require kept_edits_unpack

    // A row needs a new revision or the one that it has, so a stale copy can't be put back.
    revised = breaks.all_changes(before.breaks, (_, old_row, new_row) => {
      row = new_row else return true
      if before.last_revision < row.revision <= last_revision { return true }
      was = old_row else return false
      was.revision == row.revision and was.has_same_plan(row) and not row.outcome.is_settled()
    })

    kept_revised = tx.keeps_rule(
      "editing or settling a break gives it a new revision",
      revised and last_revision >= before.last_revision,
    )
    proved require kept_revised

    // `as_of` only moves on, to a revision that's been given out, and an edit needs a new one.
    in_order = breaks.all_changes(before.breaks, (_, old_row, new_row) => {
      row = new_row else return true
      if before.last_revision < row.as_of <= last_revision { return true }
      was = old_row else return false
      was.has_same_plan(row) and (row.as_of == was.as_of or was.as_of < row.as_of <= last_revision)
    })

    kept_in_order =
      tx.keeps_rule("a break never goes back to before an edit or a packing", in_order)
    proved require kept_in_order

    fillers_revised = fillers.all_changes(before.fillers, (_, old_row, new_row) => {
      new_row is some(row) and row.revision > (old_row?.revision else 0)
    })

    kept_fillers_revised =
      tx.keeps_rule("changing a day's fillers raises their revision", fillers_revised)
    proved require kept_fillers_revised

    // These never run. They say what the rules above add up to, for every change.
    if not tx.skips_proof {
      proved require if before.has_no_overfull_day() { after.has_no_overfull_day() }
      proved require if before.has_no_shared_frame() { after.has_no_shared_frame() }
      proved require if before.has_known_revisions() { after.has_known_revisions() }
      proved require outdates_what_changes(before, after) and keeps_stale(before, after)
      proved require revises_fillers(before, after)
    }
  }
}

spec fn State.has_no_overfull_day(self) -> Bool {
  every date: Date { @breaks.count_in(:under(date)) <= 500 }
}

// No frame of a day belongs to two breaks.
spec fn State.has_no_shared_frame(self) -> Bool {
  every date: Date {
    every id: Text {
      if @breaks.row((date, id)) is some(row) { @is_clear(date, row.slot, apart_from: id) }
    }
  }
}

// Each of the day's other breaks ends before `slot` begins, or begins after it ends.
spec fn State.is_clear(self, date: Date, slot: Slot, apart_from: Str) -> Bool {
  every id: Text {
    if id != apart_from and @breaks.row((date, id)) is some(other) {
      other.slot.start + other.slot.frames <= slot.start
        or slot.start + slot.frames <= other.slot.start
    }
  }
}

spec fn State.has_room_for(self, date: Date, id: Str) -> Bool {
  @breaks.row((date, id)) is not none or @breaks.count_in(:under(date)) < 500
}

spec fn State.has_room_to_shift(self, date: Date, shift: Shift) -> Bool {
  every id: Text {
    if @breaks.row((date, id)) is some(row) {
      shift.keeps_in_day(row.slot) and every other_id: Text {
        if other_id != id and @breaks.row((date, other_id)) is some(other) {
          shift.keeps_clear(row.slot, other.slot)
        }
      }
    }
  }
}

// If the shift is for this break, it has a new start and revision. Otherwise it's as it was.
spec fn is_shifted(
  before: State,
  after: State,
  date: Date,
  shift: Shift,
  key: (Date, Text),
) -> Bool {
  if before.breaks.row(key) is some(was)
      and key.0 == date
      and was.slot.start >= shift.from
      and shift.frames != 0 {
    after.breaks.row(key) is some(now)
      and now.slot.start == was.slot.start + shift.frames
      and now.slot.frames == was.slot.frames
      and now.spots == was.spots
      and now.outcome == was.outcome
      and before.last_revision < now.revision <= after.last_revision
      and now.as_of == now.revision
  } else {
    after.breaks.row(key) == before.breaks.row(key)
  }
}

spec fn keeps_order(before: State, after: State) -> Bool {
  every date: Date {
    every first: Text {
      every second: Text {
        if before.airs_before(date, first, second) { after.airs_before(date, first, second) }
      }
    }
  }
}

spec fn State.airs_before(self, date: Date, first: Text, second: Text) -> Bool {
  @breaks.row((date, first)) is some(one)
    and @breaks.row((date, second)) is some(other)
    and one.slot.start < other.slot.start
}

// Whether a packing that began at this revision has begun, and can no longer be saved.
spec fn State.is_stale(self, key: (Date, Text), began: Int, is_settled: Bool) -> Bool {
  began <= @last_revision and not @is_in_time(key, began, is_settled)
}

spec fn State.is_in_time(self, key: (Date, Text), began: Int, is_settled: Bool) -> Bool {
  @breaks.row(key) is some(row) and began > if is_settled { row.as_of } else { row.revision }
}

// No break has a revision that's still to be given out.
spec fn State.has_known_revisions(self) -> Bool {
  every key: (Date, Text) {
    if @breaks.row(key) is some(row) {
      row.revision <= @last_revision and row.as_of <= @last_revision
    }
  }
}

pub proof fn new_state_is_valid() {
  claim State {}.has_no_overfull_day()
    and State {}.has_no_shared_frame()
    and State {}.has_known_revisions()
}

// Editing, shifting or deleting a break makes every packing of it that has begun stale. Settling it
// does that to those that the feed doesn't settle.
spec fn outdates_what_changes(before: State, after: State) -> Bool {
  every key: (Date, Text) {
    every began: Int {
      if before.breaks.row(key) is some(was) and began <= before.last_revision {
        if after.breaks.row(key) is some(now) and have_same_plan(was, now) {
          now == was
            or not now.outcome.is_settled()
            or after.is_stale(key, began, is_settled: false)
        } else {
          after.is_stale(key, began, is_settled: true)
            and after.is_stale(key, began, is_settled: false)
        }
      }
    }
  }
}

// A stale packing stays stale, even if its break is put back as it was.
spec fn keeps_stale(before: State, after: State) -> Bool {
  every key: (Date, Text) {
    every began: Int {
      every is_settled: Bool {
        if before.is_stale(key, began, is_settled) { after.is_stale(key, began, is_settled) }
      }
    }
  }
}

// A day's revision only rises, and does whenever its list changes. So a stale save stays stale.
spec fn revises_fillers(before: State, after: State) -> Bool {
  every date: Date {
    after.fillers.row(date) == before.fillers.row(date)
      or (after.fillers.row(date)?.revision else 0) > (before.fillers.row(date)?.revision else 0)
  }
}

// No break changes, and nor does another day's list.
spec fn changes_only_fillers(before: State, after: State, date: Date) -> Bool {
  identical(after, State { ..before, fillers: after.fillers })
    and after.fillers.differs_only_at(before.fillers, date)
}

spec fn State.is_up_to_date(self, key: (Date, Text), attempt: Break, began: Int) -> Bool {
  have_same_plan(@breaks.row(key), attempt)
    and @is_in_time(key, began, attempt.outcome.is_settled())
}

spec fn State.has_saved(self, key: (Date, Text), attempt: Break) -> Bool {
  have_same_plan(@breaks.row(key), attempt) and @breaks.row(key)?.outcome == attempt.outcome
}

// Every packing that began no later than `began` is stale. So is every one that began by `ended`,
// unless the feed settles it.
spec fn State.has_settled(self, key: (Date, Text), began: Int, ended: Int) -> Bool {
  every other: Int {
    (if other <= began { @is_stale(key, other, is_settled: true) })
      and (if other <= ended { @is_stale(key, other, is_settled: false) })
  }
}

// A packing that began after `began`, and that the feed settles, can be saved if it could before.
spec fn leaves_later_in_time(before: State, after: State, began: Int) -> Bool {
  every key: (Date, Text) {
    every later: Int {
      if later > began and before.is_in_time(key, later, is_settled: true) {
        after.is_in_time(key, later, is_settled: true)
      }
    }
  }
}

spec fn keeps_revisions(before: State, after: State, key: (Date, Text)) -> Bool {
  after.breaks.row(key)?.revision == before.breaks.row(key)?.revision
    and after.breaks.row(key)?.as_of == before.breaks.row(key)?.as_of
}

spec fn have_same_plan(row: Break?, other: Break) -> Bool {
  row is some(one) and one.slot == other.slot and one.spots == other.spots
}

// No break is added, edited or deleted, and one that's settled gets a new revision.
spec fn keeps_plans(before: State, after: State) -> Bool {
  before.last_revision <= after.last_revision and every key: (Date, Text) {
    was = before.breaks.row(key)
    after.breaks.row(key) == was
      or (after.breaks.row(key) is some(now)
        and have_same_plan(was, now)
        and (was?.as_of == now.as_of or (was?.as_of else 0) < now.as_of <= after.last_revision)
        and (before.last_revision < now.revision <= after.last_revision
          or (was?.revision == now.revision and not now.outcome.is_settled())))
  }
}

// A break only changes if there's an attempt for it that isn't stale.
spec fn ignores_stale(
  before: State,
  after: State,
  date: Date,
  attempts: [(Text, Break)],
  began: Int,
) -> Bool {
  every key: (Date, Text) {
    after.breaks.row(key) == before.breaks.row(key) or any (id, attempt) in attempts {
      key == (date, id) and not before.is_stale(key, began, attempt.outcome.is_settled())
    }
  }
}

// Every attempt that's up to date is saved.
spec fn saves_the_rest(
  before: State,
  after: State,
  date: Date,
  attempts: [(Text, Break)],
  began: Int,
) -> Bool {
  every (id, attempt) in attempts {
    if before.is_up_to_date((date, id), attempt, began) {
      after.has_saved((date, id), attempt)
        and if attempt.outcome.is_settled() {
          after.has_settled((date, id), began, ended: before.last_revision)
        } else {
          keeps_revisions(before, after, (date, id))
        }
    }
  }
}
