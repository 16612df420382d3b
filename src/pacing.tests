import ./geometry { meter }

const mm = meter / 1000

fn counted(lengths: [Distance], count: Count, top_speed: RunSpeed) -> List<Time> {
  leg_times(lengths, :count(count), top_speed)
}

test "at a speed, each leg's time is rounded up" {
  expect leg_times([meter, 0, 3 * meter], :speed(3000), 5000) == [334, 0, 1000]
}

test "a count is shared out by length, however slow that is" {
  expect counted([6 * meter, 0, 12 * meter], 6000, 5000) == [2000, 0, 4000]
  expect counted([meter, meter, meter], 1000, 5000) == [333, 334, 333]
  expect counted([mm, 2 * mm], 600_000, 15_000) == [200_000, 400_000]
}

test "a route with no length takes the whole count" {
  expect counted([0], 2000, 5000) == [2000] and counted([0, 0], 100, 5000) == [100, 0]
}

test "a count that's too short is run at top speed" {
  expect counted([10 * meter, 5 * meter], each(100, 2999, 3000), 5000) == [2000, 1000]
  expect counted([meter, meter, meter], 1000, 3000) == [334, 334, 334]
}

test "a leg is rounded up if rounding it down would be too fast" {
  // The shares are 200.4 and 800.6, and top speed takes 200.2 and 799.8.
  expect counted([1001 * mm, 3999 * mm], 1001, 5000) == [201, 800]
}

test "even the shortest leg takes a millisecond, and the run is still on time" {
  expect counted([mm, 10 * meter], 2500, 5000) == [1, 2499]
  expect counted([mm, mm, 5 * meter, 5 * meter, mm], 2500, 5000) == [1, 1, 1248, 1249, 1]
}

test "roundings don't add up along a route" {
  times = counted(List.filled(1000, meter), 333_500, 5000)
  expect every leg in 0..=1000 { (2 * times[..leg].sum() - 667 * leg).abs() <= 1 }
}

// Tries every way to time the legs from `leg` on that's within a millisecond of their shares.
fn can_share(lengths: [Distance], count: Int, top_speed: Int, leg: Int, left: Int) -> Bool {
  length = lengths.get(leg) else return left == 0
  share = count * length / lengths.sum()
  [share - 1, share, share + 1].any(time => {
    is_share(time, length, lengths, count)
      and length <= time * top_speed
      and can_share(lengths, count, top_speed, leg + 1, left - time)
  })
}

fn is_share(time: Int, length: Int, lengths: [Distance], count: Int) -> Bool {
  (time * lengths.sum() - count * length).abs() <= lengths.sum()
}

test "legs are within a millisecond of their shares whenever any timing could be" (
  legs: [(u16, u8); 5],
  top_speed: RunSpeed,
  spare: u8,
) {
  // Short legs and counts near top speed are the hard ones.
  lengths: List<Distance> = legs.map(((size, scale)) => 1 + Int(size) * 10.pow(Int(scale) % 3))
  flat_out = lengths.sum(length => (length + top_speed - 1) / top_speed)
  count = max(100, flat_out + each(-1, 0, 1, 2, Int(spare), 100 * Int(spare)))
  times = counted(lengths, count, top_speed)
  expect times.sum() == max(count, flat_out)
  expect every leg, length in lengths { length <= times[leg] * top_speed }
  if can_share(lengths, count, top_speed, 0, count) {
    expect every leg, length in lengths { is_share(times[leg], length, lengths, count) }
  }
}
