// Why a count that isn't too short can always be shared out.
part of pacing

spec fn are_no_longer(a: [Time], b: [Time]) -> Bool {
  a.size == b.size and every leg in 0..a.size { a[leg] <= b[leg] }
}

proof fn sums_scale(lengths: [Distance], m: Int, times: [Time], n: Int) {
  require lengths.size == times.size, every leg, length in lengths { m * length <= times[leg] * n }
  claim m * lengths.sum() <= times.sum() * n

  if times.size > 0 {
    sums_scale(lengths[..lengths.size - 1], m, times[..times.size - 1], n)
  }
}

proof fn none_is_quicker(quickest: [Time], other: [Time], lengths: [Distance], speed: RunSpeed) {
  require are_at_speed(quickest, lengths, speed), are_possible(other, lengths, speed)
  claim are_no_longer(quickest, other) and quickest.sum() <= other.sum()
}

proof fn top_speed_is_best(quickest: [Time], lengths: [Distance], count: Count, speed: RunSpeed) {
  require are_at_speed(quickest, lengths, speed), quickest.sum() >= count
  claim keep_count(quickest, lengths, count, speed)

  prove every other: List<Time> {
    if are_possible(other, lengths, speed) and other.sum() == count {
      quickest.sum() == count and every leg in 0..other.size { other[leg] == quickest[leg] }
    }
  }
}

spec fn are_rounded_up(times: [Time], lengths: [Distance], count: Count) -> Bool {
  whole = lengths.sum()
  times.size == lengths.size and every leg, length in lengths {
    (times[leg] - 1) * whole < count * length <= times[leg] * whole
  }
}

proof fn share_is_no_quicker(
  quickest: Int,
  share: Int,
  length: Int,
  whole: Int,
  count: Int,
  speed: Int,
) {
  require (quickest - 1) * speed < length, count * length <= share * whole
  require 0 < whole <= count * speed, count > 0, speed > 0, share >= 0
  claim quickest <= share
}

// The shares, rounded up, fill the count, and none of them is too fast.
proof fn shares_are_enough(
  quickest: [Time],
  longest: [Time],
  lengths: [Distance],
  count: Count,
  speed: RunSpeed,
) {
  require are_at_speed(quickest, lengths, speed), quickest.sum() <= count
  require lengths.sum() > 0, are_rounded_up(longest, lengths, count)
  claim count <= longest.sum() and are_no_longer(quickest, longest)

  sums_scale(lengths, count, longest, lengths.sum())
  sums_scale(lengths, 1, quickest, speed)
  prove every leg in 0..lengths.size { quickest[leg] <= longest[leg] } by {
    share_is_no_quicker(quickest[leg], longest[leg], lengths[leg], lengths.sum(), count, speed)
  }
}

// `close` is the least that each leg can take, if it's to be possible and near its share.
proof fn close_is_least(
  close: [Time],
  quickest: [Time],
  longest: [Time],
  lengths: [Distance],
  count: Count,
  speed: RunSpeed,
) {
  require are_at_speed(quickest, lengths, speed),
    lengths.sum() > 0,
    are_rounded_up(longest, lengths, count)
  require close.size == lengths.size,
    every leg, time in close { time == max(quickest[leg], longest[leg] - 1) }
  claim every other: List<Time> {
    if are_possible(other, lengths, speed) and are_shares(other, lengths, count) {
      close.sum() <= other.sum()
    }
  } by {
    none_is_quicker(quickest, other, lengths, speed)
    prove every leg in 0..other.size { longest[leg] - 1 <= other[leg] }
  }
}
