// Why each event that `resolve` adds keeps the timeline's promises.
part of timeline

spec fn adds_event(before: Map<Event, Time>, after: Map<Event, Time>, event: Event) -> Bool {
  not before.has(event) and after.has(event) and every other: Event {
    if other != event { after.get(other) == before.get(other) }
  }
}

spec fn is_well_timed(event: Event, times: Map<Event, Time>, play: Play) -> Bool {
  times.get(event) is some(time) and match event.phase {
    :start => is_on_cue(time, event.action, times, play)
    :end => times.get(start_of(event.action)) is some(start) and start <= time
  }
}

// The first `count` events have their times, and no others do.
spec fn is_timed_up_to(times: Map<Event, Time>, play: Play, order: [Event], count: Int) -> Bool {
  0 <= count <= order.size
    and (every event: Event { times.has(event) == order[..count].has(event) })
    and every at in 0..count { is_well_timed(order[at], times, play) }
}

proof fn timing_goes_on(
  before: Map<Event, Time>,
  after: Map<Event, Time>,
  play: Play,
  order: [Event],
  at: Int,
) {
  require is_timed_up_to(before, play, order, at), at < order.size
  require adds_event(before, after, order[at]), is_well_timed(order[at], after, play)
  claim is_timed_up_to(after, play, order, at + 1)
}

// If the play stops at a pass, every later event needs one that hasn't happened.
proof fn the_rest_are_held_up(times: Map<Event, Time>, play: Play, order: [Event], at: Int) {
  require is_schedule(order, play),
    receives_last(order, play),
    is_timed_up_to(times, play, order, at)
  require at == order.size or play.is_reception(order[at])
  claim keeps_to_cues(times, play)

  prove every later in at..order.size { not times.has(order[later]) }
  prove every id in 0..play.actions.size { order.has(start_of(id)) and order.has(end_of(id)) }
}
