// What a finished timeline promises, in the words that the claims on `resolve` use.
part of timeline

spec fn has_listed_speeds(tracks: [Track], play: Play) -> Bool {
  tracks.size == play.players.size
    and every id in 0..tracks.size { tracks[id].top_speed == play.players[id].speed }
}

// All that the action needs has happened, and `time` is its wait after the last of that.
spec fn is_on_cue(time: Time, id: ActionId, times: Map<Event, Time>, play: Play) -> Bool {
  opaque
  if id >= play.actions.size { return false }
  ready = time - play.actions[id].wait
  ready >= 0
    and (every cue: Event {
      if play.needs(start_of(id), cue) { times.get(cue) is some(given) and given <= ready }
    })
    and (ready == 0 or any cue: Event {
      play.needs(start_of(id), cue) and times.get(cue) is some(given) and given == ready
    })
}

// Each action starts on cue, and is only left out if something that it needs never happens.
spec fn keeps_to_cues(times: Map<Event, Time>, play: Play) -> Bool {
  opaque
  every id in 0..play.actions.size {
    match times.get(start_of(id)) {
      some(time) => is_on_cue(time, id, times, play)
      none => not times.has(end_of(id))
        and any cue: Event { play.needs(start_of(id), cue) and not times.has(cue) }
    }
  }
}
