// Why a chase that's on its track stays right as the play goes on.
part of chasing

proof fn step_stays(a: Track, b: Track, chase: Chase, seen: Point, time: Int, end: Int, now: Int) {
  require agree_until(a, b, now), 0 <= time <= now, min(time + 100, end) <= now
  require is_step(a, chase, seen, time, end)
  claim is_step(b, chase, seen, time, end)
}

// The scenes have the same attackers' tracks up to `now`, and the same kicks before it.
pub spec fn look_alike(a: Scene, b: Scene, play: Play, now: Time) -> Bool {
  a.first_passer == b.first_passer
    and a.reaction == b.reaction
    and play.is_attacker(a.first_passer)
    and (every kicked in a.kicks { play.is_attacker(kicked.pass.receiver) })
    and attackers_agree(a.tracks, b.tracks, play, now)
    and (b.kicks == a.kicks
      or (b.kicks.last() is some(last) and last.kick.time >= now and b.kicks == a.kicks + [last]))
}

pub spec fn attackers_agree(a: [Track], b: [Track], play: Play, now: Time) -> Bool {
  a.size == b.size and every id in 0..a.size {
    if play.is_attacker(id) { agree_until(a[id], b[id], now) }
  }
}

// What anyone does after a chase has ended doesn't matter to it.
pub proof fn chase_ignores_the_future(
  chase: Chase,
  start: Time,
  end: Time,
  was: Track,
  track: Track,
  a: Scene,
  b: Scene,
  play: Play,
  now: Time,
) {
  require is_chase(was, chase, a, start, end), agree_until(was, track, end)
  require look_alike(a, b, play, now), end <= now
  require if chase.target is :player(marked) { play.is_attacker(marked) }
  claim is_chase(track, chase, b, start, end)

  prove every step in 0..(end - start).ceil_div(100) {
    seen_at(chase.target, b, start + 100 * step) is some(seen)
      and is_step(track, chase, seen, start + 100 * step, end)
  }
}
