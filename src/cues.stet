// Works out what waits for what, and finds cues that wait on each other.
import graph { Graph }
import ./play { ActionId, Event, Play, PlayerId, end_of, start_of }

pub data Agenda {
  // For each action, the events that have to happen before it starts.
  waits: List<List<Event>>,
  // Every event comes after those that it waits for. The end of a pass also comes after every event
  // that doesn't depend on it, so all the runs that could affect a pass are known when it's aimed.
  order: List<Event>,
}

pub data Wait { action: ActionId, event: Event }

// Each circle is a group of waits that hold each other up. Actions that are only stuck behind a
// circle aren't in it.
pub data Deadlock { circles: List<List<Wait>> }

pub spec fn are_the_waits(waits: [List<Event>], play: Play) -> Bool {
  waits.size == play.actions.size and every id in 0..waits.size {
    every event: Event { waits[id].has(event) == play.needs(start_of(id), event) }
  }
}

pub fn agenda(play: Play) -> Agenda {
  claim if succeeds { are_the_waits(result.waits, play) }

  waits = waits_of(play)
  var needs = List<List<Int>>()
  for action, events in waits {
    needs.push(events.map(event => node_of(event)))
    needs.push([node_of(Event { action, phase: :start })])
  }

  network = Graph.of_lists(needs)
  var nodes = network.reverse_toposort() catch _ { fail find_circles(network, waits) }

  // How many passes have to have been received for each event to happen, counting its own.
  var received = List.filled(needs.size, 0)
  for node in nodes {
    event = event_of(node)
    for needed in needs[node] { received[node] = max(received[node], received[needed]) }
    if event.phase == :end and play.actions[event.action].deed is :pass(_) { received[node] += 1 }
  }

  nodes.sort_by(node => received[node])  // It's stable, so it keeps each event after its needs.
  Agenda { waits, order: nodes.map(node => event_of(node)) }
}

// Besides its cues, a run waits for the player's last run, and a pass for the last pass.
fn waits_of(play: Play) -> List<List<Event>> {
  claim are_the_waits(result, play)

  var waits = List<List<Event>>()
  var last_runs = Map<PlayerId, ActionId>()
  var last_pass: ActionId? = none
  for id, action in play.actions {
    invariant waits.size == id and every done in 0..id {
      every event: Event { waits[done].has(event) == play.needs(start_of(done), event) }
    }

    invariant last_pass == play.actions[..id].find_last_where(each => each.deed is :pass(_))
    invariant every player: PlayerId {
      last_runs.get(player) == play.actions[..id].find_last_where(
        each => each.deed is :run(_) and each.player == player
      )
    }

    previous = if action.deed is :run(_) { last_runs.get(action.player) } else { last_pass }
    prove every earlier: ActionId { play.is_just_before(earlier, id) == (previous == earlier) }
    var events = Set.of(action.cues)
    if previous is some(earlier) { _ = events.add(end_of(earlier)) }
    prove every event: Event { events.keys().has(event) == play.needs(start_of(id), event) }
    waits.push(events.keys())
    if action.deed is :run(_) { last_runs[action.player] = id } else { last_pass = id }
  }

  waits
}

fn node_of(event: Event) -> Size { 2 * event.action + Int(event.phase) }

fn event_of(node: Size) -> Event {
  Event { action: node / 2, phase: if node % 2 == 0 { :start } else { :end } }
}

fn find_circles(network: Graph, waits: [List<Event>]) -> Deadlock {
  groups = network.strongly_connected_components().labels
  var circles = Map<u32, List<Wait>>()
  for action, events in waits {
    group = groups[node_of(Event { action, phase: :start })]
    for event in events {
      if groups[node_of(event)] == group {
        circles.get_or_insert(group, []).push(Wait { action, event })
      }
    }
  }

  Deadlock { circles: circles.values() }
}

pub fn Deadlock.explain(self, play: Play) -> Text {
  var lines = List<Text>()
  for circle in @circles {
    lines.push("these cues wait on each other:")
    for wait in circle {
      waiter = "line {play.actions[wait.action].line}: {play.name_of(wait.action)}"
      lines.push("  {waiter} waits for {describe(play, wait.event)}")
    }
  }

  lines.join("\n")
}

fn describe(play: Play, event: Event) -> Text {
  verb = match (play.actions[event.action].deed, event.phase) {
    (:run(_), :start) => "start"
    (:run(_), :end) => "end"
    (:pass(_), :start) => "be kicked"
    (:pass(_), :end) => "be received"
  }

  "{play.name_of(event.action)} to {verb}"
}
