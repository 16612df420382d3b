// Gives each action its time, and each pass its verdict.
part promises, proofs/timeline

import ./ball { KickSpeed, falls_short, is_aimed }
import ./chasing { Scene, is_chase }
import ./cues { has_no_circle, names_the_circles }
import ./escorts { Escort, escorts_of }
import ./geometry { Time }
import ./play { ActionId, Event, Pass, Play, PlayerId, end_of, start_of }
import ./possession { Kicked, Possession, Transfer }
import ./rehearsal { Rehearsal, has_played_run, is_kicked, is_received, rehearse }
import ./running { is_run }
import ./schedule { keeps_to_cues }
import ./track { Track, place_at }
import ./verdict { Verdict, is_best_advice, is_fair, judge, safer_kick }

// `advice` is a kick that would make a flagged pass safe.
pub data Attempt {
  action: ActionId,
  pass: Pass,
  verdict: Verdict,
  advice: KickSpeed?,
  escorts: List<Escort>,
}

pub data Timeline {
  tracks: List<Track>,  // One for each player.
  ball: Possession,
  attempts: List<Attempt>,  // In order. Only the last can be unreachable.
  times: Map<Event, Time>,  // It lacks the events that an unreachable pass prevents.
  // For each chase that starts, when its defender's next line does, or else when it stops
  // mattering.
  chase_ends: Map<ActionId, Time>,
}

pub fn resolve(play: Play) -> Timeline {
  // The limit that each track keeps to is its own player's.
  claim if succeeds { has_listed_speeds(result.tracks, play) }

  // Nobody goes before their cue, or later than it asks.
  claim if succeeds { keeps_to_cues(result.times, play) }
  claim if succeeds {
    makes_every_run(result, play) and makes_every_chase(result, play)
  }

  claim if succeeds {
    only_moves_when_told(result.tracks, result.times, result.chase_ends, play)
  }

  // The passes that are reported are the play's, and are those that the ball makes.
  claim if succeeds {
    reports_every_pass(result, play) and ball_makes_the_passes(result, play)
  }

  // Each leaves from its passer, and is aimed and judged as the finished tracks say it should be.
  claim if succeeds {
    every attempt in result.attempts { is_right(attempt, result.tracks, play) }
  }

  // A play is refused just when it has cues that wait on each other, and those are named.
  claim if succeeds { has_no_circle(play) }
  claim if fails deadlock { names_the_circles(deadlock, play) }

  played = rehearse(play, cues.checked_waits(play))
  escorts = escorts_of(play, played)
  attempts = List.filled_by(
    played.kicks.size,
    at => judged(play, played.tracks, played.kicks[at], escorts[at]),
  )
  spec rehearsal = played
  timeline = Timeline {
    tracks: played.tracks,
    ball: played.ball,
    attempts,
    times: played.schedule.times,
    chase_ends: played.chase_ends,
  }

  proof moves_are_kept(rehearsal, timeline, play)
  proof passes_are_kept(rehearsal, timeline, play)
  timeline
}

// When the action starts and ends, if it does.
pub fn Timeline.span(self, action: ActionId) -> (Time?, Time?) {
  (@times.get(start_of(action)), @times.get(end_of(action)) else @chase_ends.get(action))
}

// A mark or press that takes no time, since its defender's next line ends it as it starts.
pub data InstantChase { chase: ActionId, ended_by: ActionId }

// Returns them in the play's order. An empty span isn't enough to find them, since a mark or press
// that starts last of all has that too.
pub fn Timeline.instant_chases(self, play: Play) -> List<InstantChase> {
  claim every id: ActionId {
    every next: ActionId {
      result.has(InstantChase { chase: id, ended_by: next })
        == is_ended_at_once(id, next, @times, play)
    }
  }

  var found = List<InstantChase>()
  for next, previous in play.previous_actions() {
    invariant every id: ActionId {
      every other: ActionId {
        found.has(InstantChase { chase: id, ended_by: other })
          == (other < next and is_ended_at_once(id, other, @times, play))
      }
    }

    id = previous else continue
    start = @times.get(start_of(id)) else continue
    if play.actions[id].deed is :chase(_) and @times.get(start_of(next)) == start {
      found.push(InstantChase { chase: id, ended_by: next })
    }
  }

  found.sorted_by(instant => instant.chase)
}

fn judged(play: Play, tracks: [Track], kicked: Kicked, escorts: [Escort]) -> Attempt {
  claim is_judged(result, kicked, tracks, play)

  Kicked { action, pass, kick } = kicked
  verdict = judge(play, tracks, kick, pass.receiver)
  advice = if verdict is :safe(_, _) { none } else { safer_kick(play, tracks, kick, pass.receiver) }
  Attempt { action, pass, verdict, advice, escorts }
}
