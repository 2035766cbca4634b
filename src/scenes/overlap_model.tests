// A model of overlapping packings of the break `b`, whose one spot is soap. They begin a second
// apart, and no two things happen at the same time.

pub type Scope = whole_day | one_break
pub type FeedReply = length | unknown_spot | malformed_length | feed_down | timed_out
pub type Seconds = Int where 0 <= it <= 4

pub data Packing { scope: Scope, reply: FeedReply, takes: Seconds }

// `turn` counts the packings that began before this one.
pub fn Packing.duration_ms(self, turn: Int) -> Int {
  if @reply == :timed_out { 5000 } else { 1000 * @takes + 100 * (turn + 1) }
}

pub fn Packing.end_ms(self, turn: Int) -> Int { 1000 * turn + @duration_ms(turn) }

// Each packing gets a length of its own, so the playout list shows which one stands.
pub fn source_frames(turn: Int) -> Int { 25 * (turn + 1) }

fn Packing.row(self, turn: Int) -> Text {
  if @reply == :length {
    "b,soap,placed,18:00:00;00,{30 * (turn + 1)},"
  } else {
    "b,soap,failed,,,{@reply.name}"
  }
}

// The break's row in the playout list at this time.
pub fn model_row_at(packings: [Packing], ms: Int) -> Text {
  ends = List.filled_by(packings.size, turn => (packings[turn].end_ms(turn), turn)).sorted()
  var row: Text = "b,soap,pending,,,", settled = List<Int>()
  for (end, turn) in ends.filter(((at, _)) => at <= ms) {
    packing = packings[turn]
    began = 1000 * turn
    if packing.scope == :whole_day and model_row_at(packings, began).contains("placed") { continue }

    if packing.reply is :feed_down | :timed_out {
      if settled.any(other => began < packings[other].end_ms(other) < end) { continue }
    } else {
      if settled.any(other => other > turn) { continue }
      settled.push(turn)
    }

    row = packing.row(turn)
  }

  row
}
