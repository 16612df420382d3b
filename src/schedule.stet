// Hands out a play's actions in order of time, as the events that they wait for get their times.
part proofs/schedule

import ./cues { are_the_waits }
import ./geometry { Time }
import ./play { ActionId, Event, Play, end_of, start_of }

// All that the action waits for has its time, so it starts at `time`.
pub data Due { time: Time, action: ActionId }

fn is_sooner(a: Due, b: Due) -> Bool { a.time < b.time }

pub type Schedule {
  pub readonly times: Map<Event, Time>,
  waits: List<List<Event>>,             // For each action, the events that it waits for.
  unmet: List<Set<Event>>,              // Those of them that have no time yet.
  waiters: Map<Event, List<ActionId>>,  // For each event, the actions that wait for it.
  queue: Heap<Due>,
}

// All that the action needs has happened, and `time` is its wait after the last of that.
pub spec fn is_on_cue(time: Time, id: ActionId, times: Map<Event, Time>, play: Play) -> Bool {
  opaque
  if id >= play.actions.size { return false }
  ready = time - play.actions[id].wait
  ready >= 0
    and (every cue: Event {
      if play.needs(start_of(id), cue) { times.get(cue) is some(given) and given <= ready }
    })
    and (ready == 0 or any cue: Event {
      play.needs(start_of(id), cue) and times.get(cue) is some(given) and given == ready
    })
}

// Each action starts on cue, and is only left out if something that it needs never happens.
pub spec fn keeps_to_cues(times: Map<Event, Time>, play: Play) -> Bool {
  opaque
  every id in 0..play.actions.size {
    match times.get(start_of(id)) {
      some(time) => is_on_cue(time, id, times, play)
      none => not times.has(end_of(id))
        and any cue: Event { play.needs(start_of(id), cue) and not times.has(cue) }
    }
  }
}

pub fn Schedule.new(play: Play, take waits: List<List<Event>>) -> Schedule {
  proved require are_the_waits(waits, play)
  claim result.is_sound(play) and result.times.is_empty()

  var queue = Heap<Due>()
  for action, events in waits {
    invariant every id in 0..action {
      if waits[id].is_empty() { is_queued(id, queue.items()) }
    }

    invariant every due in queue.items() { is_on_cue(due.time, due.action, Map(), play) }

    if events.is_empty() {
      enqueue(edit queue, Due { time: play.actions[action].wait, action })
    }
  }

  unmet = waits.map(events => Set.of(events))
  waiters = waiters_of(waits)
  Schedule { times: Map(), waits, unmet, waiters, queue }
}

fn waiters_of(waits: [List<Event>]) -> Map<Event, List<ActionId>> {
  claim every id in 0..waits.size {
    every event in waits[id] { is_waiting(id, event, result) }
  }

  var waiters = Map<Event, List<ActionId>>()
  for action, events in waits {
    invariant every id in 0..action {
      every event in waits[id] { is_waiting(id, event, waiters) }
    }

    for at, event in events {
      invariant every id in 0..action {
        every other in waits[id] { is_waiting(id, other, waiters) }
      }

      invariant every done in 0..at { is_waiting(action, events[done], waiters) }

      waiters.get_or_insert(event, []).push(action)
    }
  }

  waiters
}

fn enqueue(edit queue: Heap<Due>, due: Due) {
  claim every other: Due {
    queue.items().has(other) == (other == due or (old queue).items().has(other))
  }

  queue.push(due, is_sooner)
}

// When the next action starts, unless an event that has no time yet lets another in before it.
pub fn Schedule.next_time(self) -> Time? { @queue.peek()?.time }

// Starts the next action, if any is due.
pub fn Schedule.start_next(edit self, play: Play) -> Due? {
  proved require @is_sound(play)
  claim @is_sound(play) and result?.time == (old self).next_time()
  claim match result {
    some(due) => due.action < play.actions.size
      and adds_event(old @times, @times, start_of(due.action), due.time)
      and not @times.has(end_of(due.action))
    none => identical(@times, old @times) and keeps_to_cues(@times, play)
  }

  due = @queue.pop(is_sooner) else return none

  @record(play, start_of(due.action), due.time)
  due
}

// Says when an action that has started ends.
pub fn Schedule.finish(edit self, play: Play, action: ActionId, time: Time) {
  proved require @is_sound(play) and @times.has(start_of(action))
  claim @is_sound(play) and adds_event(old @times, @times, end_of(action), time)

  @record(play, end_of(action), time)
}

// Gives the event its time, and queues each action that waits for nothing else.
fn Schedule.record(edit self, play: Play, event: Event, time: Time) {
  require not @times.has(event)
  proved require @is_tidy(play) and is_well_timed(event, time, @times, play)
  claim @is_tidy(play) and adds_event(old @times, @times, event, time)
  claim every id in 0..play.actions.size {
    if (old self).is_accounted_for(id) { @is_accounted_for(id) }
  }

  @times[event] = time
  proof cues_stay_kept(old @times, @times, event, time, play)
  waiters = @waiters.get(event) else []
  for at, action in waiters {
    invariant @unmet.size == play.actions.size
    invariant every id in 0..@unmet.size {
      every other: Event {
        if @unmet[id].has(other) { (old @unmet)[id].has(other) }
      }
    }

    invariant every done in 0..at {
      waiters[done] < @unmet.size and not @unmet[waiters[done]].has(event)
    }

    invariant every due in @queue.items() { is_on_cue(due.time, due.action, @times, play) }
    invariant every id in 0..play.actions.size {
      if (old self).is_accounted_for(id) { @is_accounted_for(id) }
    }

    @unmet[action].swap_remove(event)
    if @unmet[action].is_empty() {
      enqueue(edit @queue, Due { time: start_time(play, @waits, @times, action), action })
    }
  }
}

fn start_time(play: Play, waits: [List<Event>], times: Map<Event, Time>, id: ActionId) -> Time {
  proved require are_the_waits(waits, play)
  claim is_on_cue(result, id, times, play)

  ready = waits[id].map(awaited => times[awaited]).max() else 0
  ready + play.actions[id].wait
}
