// Why a schedule starts each action on cue, and loses none.
part of schedule

pub spec fn adds_event(
  before: Map<Event, Time>,
  after: Map<Event, Time>,
  event: Event,
  time: Time,
) -> Bool {
  not before.has(event) and after.get(event) == time and every other: Event {
    if other != event { after.get(other) == before.get(other) }
  }
}

spec fn is_well_timed(event: Event, time: Time, times: Map<Event, Time>, play: Play) -> Bool {
  match event.phase {
    :start => is_on_cue(time, event.action, times, play)
    :end => times.has(start_of(event.action))
  }
}

spec fn is_queued(id: Int, queue: [Due]) -> Bool {
  any due in queue { due.action == id }
}

spec fn is_waiting(id: ActionId, event: Event, waiters: Map<Event, List<ActionId>>) -> Bool {
  waiters.get(event) is some(actions) and actions.has(id)
}

// All that it holds is true.
spec fn Schedule.is_tidy(self, play: Play) -> Bool {
  are_the_waits(@waits, play)
    and @unmet.size == play.actions.size
    and (every id in 0..@unmet.size {
      every event: Event {
        if @unmet[id].has(event) {
          play.needs(start_of(id), event)
            and not @times.has(event)
            and is_waiting(id, event, @waiters)
        }
      }
    })
    and (every due in @queue.items() { is_on_cue(due.time, due.action, @times, play) })
    and every event: Event {
      if @times.get(event) is some(time) { is_well_timed(event, time, @times, play) }
    }
}

// The action has started, is due to, or is waiting for something.
spec fn Schedule.is_accounted_for(self, id: ActionId) -> Bool {
  @times.has(start_of(id))
    or is_queued(id, @queue.items())
    or (id < @unmet.size and not @unmet[id].is_empty())
}

pub spec fn Schedule.is_sound(self, play: Play) -> Bool {
  opaque
  @is_tidy(play) and every id in 0..play.actions.size { @is_accounted_for(id) }
}

proof fn cues_stay_kept(
  before: Map<Event, Time>,
  after: Map<Event, Time>,
  event: Event,
  time: Time,
  play: Play,
) {
  require adds_event(before, after, event, time)
  claim every due: Due {
    if is_on_cue(due.time, due.action, before, play) {
      is_on_cue(due.time, due.action, after, play)
    }
  }

  claim every other: Event {
    every at: Time {
      if is_well_timed(other, at, before, play) { is_well_timed(other, at, after, play) }
    }
  }
}
