// Hands out a play's actions in order of time, as the events that they wait for get their times.
import ./cues { are_the_waits }
import ./geometry { Time }
import ./play { ActionId, Event, Play, start_of }

// All that the action waits for has its time, so it starts at `time`.
pub data Due { time: Time, action: ActionId }

fn is_sooner(a: Due, b: Due) -> Bool { a.time < b.time }

pub type Schedule {
  pub readonly times: Map<Event, Time>,
  waits: List<List<Event>>,             // For each action, the events that it waits for.
  unmet: List<Set<Event>>,              // Those of them that have no time yet.
  waiters: Map<Event, List<ActionId>>,  // For each event, the actions that wait for it.
  queue: Heap<Due>,
}

// All that the action needs has happened, and `time` is its wait after the last of that.
pub spec fn is_on_cue(time: Time, id: ActionId, times: Map<Event, Time>, play: Play) -> Bool {
  opaque
  if id >= play.actions.size { return false }
  ready = time - play.actions[id].wait
  ready >= 0
    and (every cue: Event {
      if play.needs(start_of(id), cue) { times.get(cue) is some(given) and given <= ready }
    })
    and (ready == 0 or any cue: Event {
      play.needs(start_of(id), cue) and times.get(cue) is some(given) and given == ready
    })
}

pub fn Schedule.new(play: Play, take waits: List<List<Event>>) -> Schedule {
  proved require are_the_waits(waits, play)

  var waiters = Map<Event, List<ActionId>>(), queue = Heap<Due>()
  for action, events in waits {
    for event in events { waiters.get_or_insert(event, []).push(action) }
    if events.is_empty() {
      queue.push(Due { time: play.actions[action].wait, action }, is_sooner)
    }
  }

  unmet = waits.map(events => Set.of(events))
  Schedule { times: Map(), waits, unmet, waiters, queue }
}

// When the next action starts, unless an event that has no time yet lets another in before it.
pub fn Schedule.next_time(self) -> Time? { @queue.peek()?.time }

// Starts the next action, if any is due.
pub fn Schedule.start_next(edit self, play: Play) -> Due? {
  due = try @queue.pop(is_sooner)
  @record(play, start_of(due.action), due.time)
  due
}

// Gives the event its time, and queues each action that waits for nothing else.
pub fn Schedule.record(edit self, play: Play, event: Event, time: Time) {
  require not @times.has(event)

  @times[event] = time
  for action in @waiters.get(event) else [] {
    @unmet[action].swap_remove(event)
    if @unmet[action].is_empty() {
      @queue.push(Due { time: start_time(play, @waits, @times, action), action }, is_sooner)
    }
  }
}

fn start_time(play: Play, waits: [List<Event>], times: Map<Event, Time>, id: ActionId) -> Time {
  proved require are_the_waits(waits, play)
  claim is_on_cue(result, id, times, play)

  ready = waits[id].map(awaited => times[awaited]).max() else 0
  ready + play.actions[id].wait
}
