// Drawn days, with their fillers and shifts, against the slow model in day_model.tests.
import server/scenarios { Peers }
import ../timecode { Timecode }
import ./day_model { Clip, Plan, model_rows, model_shift, spots_of }
import ./fake_feed { FakeFeed, stock }
import ./harness { pack_break, put_break, put_fillers, rows, shift, starts, with_server }

with scenarios, Peers = FakeFeed {}

// Adds a break as the plan says, and packs it if the plan does.
fn put_plan(id: Str, begins: Int, plan: Plan) {
  _ = put_break(id, "{Timecode.at(begins)}", plan.frames, stocked_ids(plan.clips))
  if plan.is_packed { _ = pack_break(id) }
}

fn stocked_ids(clips: [Clip]) -> List<Text> {
  spots = spots_of(clips)
  for spot in spots { stock([spot.id], spot.source_frames) }
  spots.map(spot => "{spot.id}")
}

test "any day's playout list agrees with a model that tries every set of fillers" (
  plans: [Plan; 10],
  fillers: [Clip; 8],
) {
  set_time_limit(120s)
  with_server(() => {
    expect put_fillers(stocked_ids(fillers)).status() == 201
    var breaks = List<(Text, Int, Plan)>()
    for at, plan in plans {
      id = "{9 - at}"  // These sort the other way from the breaks' starts.
      put_plan(id, 30 * at, plan)
      breaks.push((id, 30 * at, plan))
    }

    expect rows() == model_rows(breaks, spots_of(fillers))
  })
}

type FromFrame = Int where 0 <= it < 300
type FewFrames = Int where -200 <= it <= 200

test "any day's playout list agrees with the model after each of any shifts" (
  plans: [Plan; 4],
  fillers: [Clip; 4],
  shifts: [(FromFrame, FewFrames); 8],
  is_near_midnight: Bool,
) {
  set_time_limit(120s)
  with_server(() => {
    first = if is_near_midnight { 2_589_408 - 300 } else { 0 }
    _ = put_fillers(stocked_ids(fillers))
    var breaks = List<(Text, Int, Plan)>()
    for at, plan in plans {
      id = "{9 - at}"
      begins = first + 60 * (at + 1)
      put_plan(id, begins, plan)
      breaks.push((id, begins, plan))
    }

    for (from, frames) in shifts {
      status = model_shift(edit breaks, first + from, frames)
      expect shift("{Timecode.at(first + from)}", frames).status() == status
      expect starts() == breaks.map(((id, begins, _)) => "{id} {Timecode.at(begins)}")
      expect rows() == model_rows(breaks, spots_of(fillers))
    }
  })
}
