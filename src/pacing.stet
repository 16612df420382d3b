// Works out how long each leg of a run takes.
part proofs/pacing

import ./geometry { Distance, Time, second }
import ./track { RunSpeed }

// How long a whole run is to take.
pub type Count = Int where second / 10 <= it <= 600 * second

pub type Pace = speed(RunSpeed) | count(Count)

// The least whole number of milliseconds in which `speed` covers each leg.
spec fn are_at_speed(times: [Time], lengths: [Distance], speed: RunSpeed) -> Bool {
  times.size == lengths.size
    and every leg, length in lengths { (times[leg] - 1) * speed < length <= times[leg] * speed }
}

// No leg is a jump, or faster than the player can run.
pub spec fn are_possible(times: [Time], lengths: [Distance], top_speed: RunSpeed) -> Bool {
  times.size == lengths.size and every leg, length in lengths { length <= times[leg] * top_speed }
}

// Each leg takes its share of the count by its length, to within a millisecond.
spec fn are_shares(times: [Time], lengths: [Distance], count: Count) -> Bool {
  whole = lengths.sum()
  times.size == lengths.size and every leg, length in lengths {
    (times[leg] - 1) * whole <= count * length <= (times[leg] + 1) * whole
  }
}

// The run is on time if the player could be, and otherwise at top speed. Its legs take their shares
// if any timing that's on time could.
spec fn keep_count(times: [Time], lengths: [Distance], count: Count, top_speed: RunSpeed) -> Bool {
  (times.sum() == count or (times.sum() > count and are_at_speed(times, lengths, top_speed)))
    and every other: List<Time> {
      if are_possible(other, lengths, top_speed) and other.sum() == count {
        times.sum() == count
          and if are_shares(other, lengths, count) { are_shares(times, lengths, count) }
      }
    }
}

pub spec fn keep_pace(times: [Time], lengths: [Distance], pace: Pace, top_speed: RunSpeed) -> Bool {
  opaque
  match pace {
    :speed(speed) => are_at_speed(times, lengths, speed)
    :count(count) => keep_count(times, lengths, count, top_speed)
  }
}

// Returns a time for each of the legs.
pub fn leg_times(lengths: [Distance], pace: Pace, top_speed: RunSpeed) -> List<Time> {
  require lengths.size > 0
  require if pace is :speed(speed) { speed <= top_speed }
  claim are_possible(result, lengths, top_speed) and keep_pace(result, lengths, pace, top_speed)

  match pace {
    :speed(speed) => times_at(lengths, speed)
    :count(count) => times_in(lengths, count, top_speed)
  }
}

// Each is rounded up, so the player is never faster than `speed`.
fn times_at(lengths: [Distance], speed: RunSpeed) -> List<Time> {
  claim are_at_speed(result, lengths, speed)

  lengths.map(length => length.ceil_div(speed))
}

// Shares the count out by length. If it's too short, the run is at top speed and takes longer.
fn times_in(lengths: [Distance], count: Count, top_speed: RunSpeed) -> List<Time> {
  proved require lengths.size > 0
  claim are_possible(result, lengths, top_speed) and keep_count(result, lengths, count, top_speed)

  quickest = times_at(lengths, top_speed)
  if quickest.sum() >= count {
    proof top_speed_is_best(quickest, lengths, count, top_speed)
    return quickest
  }

  whole = lengths.sum()
  if whole == 0 { return [count] + quickest[1..] }

  // Each leg takes its share rounded up, or a millisecond less if the player's speed allows. If
  // too few of them can spare that, some have to spare more.
  longest: List<Time> = lengths.map(length => (count * length).ceil_div(whole))
  close: List<Time> = List.filled_by(lengths.size, leg => max(quickest[leg], longest[leg] - 1))
  shortest = if close.sum() <= count { close } else { quickest }
  proof shares_are_enough(quickest, longest, lengths, count, top_speed)
  proof close_is_least(close, quickest, longest, lengths, count, top_speed)
  times = steadiest(lengths, count, shortest, longest)
  prove are_possible(times, lengths, top_speed)
  prove if close.sum() <= count { are_shares(times, lengths, count) }
  times
}

// Ends each leg as near as it can to when one steady pace would. It keeps each between its shortest
// and longest, and leaves the later ones a time that they can fill.
fn steadiest(lengths: [Distance], count: Count, shortest: [Time], longest: [Time]) -> List<Time> {
  proved require shortest.size == lengths.size and are_no_longer(shortest, longest)
  proved require shortest.sum() <= count <= longest.sum()
  claim are_no_longer(shortest, result) and are_no_longer(result, longest) and result.sum() == count

  whole = lengths.sum()
  var times = List<Time>(), covered = 0, left: Int = count
  var least_after = shortest.sum(), most_after = longest.sum()
  for leg, length in lengths {
    // What's left of the count is always a time that the legs to come can fill.
    invariant least_after == shortest[leg..].sum() and most_after == longest[leg..].sum()
    invariant least_after <= left <= most_after and times.sum() + left == count
    invariant times.size == leg
      and every done in 0..leg { shortest[done] <= times[done] <= longest[done] }

    covered += length
    least_after -= shortest[leg]
    most_after -= longest[leg]
    steady = left - (count * (whole - covered) + whole / 2) / whole
    time =
      steady.clamp(max(shortest[leg], left - most_after), min(longest[leg], left - least_after))
    times.push(time)
    left -= time
  }

  times
}
