// Works out how long each leg of a run takes.
import ./geometry { Distance, Time, second }
import ./track { RunSpeed }

// How long a whole run is to take.
pub type Count = Int where second / 10 <= it <= 600 * second

pub type Pace = speed(RunSpeed) | count(Count)

// Returns a time for each of the legs. A run has at least one.
pub fn leg_times(lengths: [Distance], pace: Pace, top_speed: RunSpeed) -> List<Time> {
  match pace {
    :speed(speed) => times_at(lengths, speed)
    :count(count) => times_in(lengths, count, top_speed)
  }
}

// Each is rounded up, so the player is never faster than `speed`.
fn times_at(lengths: [Distance], speed: RunSpeed) -> List<Time> {
  lengths.map(length => length.ceil_div(speed))
}

// Shares the count out by length. If it's too short, the run is at top speed and takes longer.
fn times_in(lengths: [Distance], count: Count, top_speed: RunSpeed) -> List<Time> {
  quickest = times_at(lengths, top_speed)
  if quickest.sum() >= count { return quickest }
  whole = lengths.sum()
  if whole == 0 { return [count] + quickest[1..] }

  // Each leg takes its share rounded up, or a millisecond less if the player's speed allows. If
  // too few of them can spare that, some have to spare more.
  longest: List<Time> = lengths.map(length => (count * length).ceil_div(whole))
  close: List<Time> = List.filled_by(lengths.size, leg => max(quickest[leg], longest[leg] - 1))
  shortest = if close.sum() <= count { close } else { quickest }
  steadiest(lengths, count, shortest, longest)
}

// Ends each leg as near as it can to when one steady pace would. It keeps each between its shortest
// and longest, and leaves the later ones a time that they can fill.
fn steadiest(lengths: [Distance], count: Count, shortest: [Time], longest: [Time]) -> List<Time> {
  whole = lengths.sum()
  var times = List<Time>(), covered = 0, left: Int = count
  var least_after = shortest.sum(), most_after = longest.sum()
  for leg, length in lengths {
    covered += length
    least_after -= shortest[leg]
    most_after -= longest[leg]
    steady = left - (count * (whole - covered) + whole / 2) / whole
    time =
      steady.clamp(max(shortest[leg], left - most_after), min(longest[leg], left - least_after))
    times.push(time)
    left -= time
  }

  times
}
