// Works out what waits for what, and finds cues that wait on each other.
part circles, proofs/cues

import graph { Graph }
import ./play { ActionId, Event, Play, end_of, start_of }

pub data Wait { action: ActionId, event: Event }

// Each circle is a group of waits that hold each other up. Actions that are only stuck behind a
// circle aren't in it.
pub data Deadlock { circles: List<List<Wait>> }

pub spec fn are_the_waits(waits: [List<Event>], play: Play) -> Bool {
  waits.size == play.actions.size and every id in 0..waits.size {
    every event: Event { waits[id].has(event) == play.needs(start_of(id), event) }
  }
}

// `order` has each of the play's events once, after all those that it needs.
spec fn is_schedule(order: [Event], play: Play) -> Bool {
  order.all_distinct(event => event)
    and (every event: Event { order.has(event) == (event.action < play.actions.size) })
    and every at in 0..order.size {
      every needed: Event {
        if play.needs(order[at], needed) { order[..at].has(needed) }
      }
    }
}

// Returns the events that each action waits for, unless some of them wait on each other.
pub fn checked_waits(play: Play) -> List<List<Event>> {
  claim if succeeds { are_the_waits(result, play) }

  // A play is refused just when it has cues that wait on each other, and those are named.
  claim if succeeds { has_no_circle(play) }
  claim if fails deadlock { names_the_circles(deadlock, play) }

  waits = waits_of(play)
  _order = in_order(play, waits)
  proof schedule_rules_out_circles(play, _order)
  waits
}

fn in_order(play: Play, waits: [List<Event>]) -> List<Event> {
  proved require are_the_waits(waits, play)
  claim if succeeds { is_schedule(result, play) }
  claim if fails deadlock { names_the_circles(deadlock, play) }

  edges = edges_of(waits)
  network = Graph.from_edges(2 * waits.size, edges) else panic("every cue names an action")
  nodes = network.reverse_toposort() catch _ { fail find_circles(play, network, waits) }

  events = nodes.map(node => event_of(node))
  proof nodes_in_order_are_a_schedule(play, waits, edges, nodes, events)
  events
}

spec fn has_edges_for(edges: [(Int, Int)], waits: [List<Event>], count: Int) -> Bool {
  count <= waits.size and every action in 0..count {
    edges.has((2 * action + 1, 2 * action))
      and every event in waits[action] { edges.has((2 * action, node_of(event))) }
  }
}

// An edge leads from each event to each one that it needs.
fn edges_of(waits: [List<Event>]) -> List<(Int, Int)> {
  claim has_edges_for(result, waits, waits.size)

  var edges = List<(Int, Int)>()
  for action, events in waits {
    start = node_of(start_of(action))
    edges.append(events.map(event => (Int(start), Int(node_of(event)))))
    edges.push((node_of(end_of(action)), start))
  }

  edges
}

// Besides its cues, an action waits for the one before it. A chase only has to have started.
fn waits_of(play: Play) -> List<List<Event>> {
  claim are_the_waits(result, play)

  var waits = List<List<Event>>()
  for id, previous in play.previous_actions() {
    invariant waits.size == id and every done in 0..id {
      every event: Event { waits[done].has(event) == play.needs(start_of(done), event) }
    }

    var events = Set.of(play.actions[id].cues)
    if previous is some(earlier) {
      is_chase = play.actions[earlier].deed is :chase(_)
      _ = events.add(if is_chase { start_of(earlier) } else { end_of(earlier) })
    }

    prove every event: Event { events.keys().has(event) == play.needs(start_of(id), event) }
    waits.push(events.keys())
  }

  waits
}

fn node_of(event: Event) -> Size { 2 * event.action + Int(event.phase) }

fn event_of(node: Size) -> Event {
  Event { action: node / 2, phase: if node % 2 == 0 { :start } else { :end } }
}

pub fn Deadlock.explain(self, play: Play) -> Text {
  var lines = List<Text>()
  for circle in @circles {
    lines.push("these cues wait on each other:")
    for wait in circle {
      waiter = "line {play.actions[wait.action].line}: {play.name_of(wait.action)}"
      lines.push("  {waiter} waits for {describe(play, wait.event)}")
    }
  }

  lines.join("\n")
}

fn describe(play: Play, event: Event) -> Text {
  verb = match (play.actions[event.action].deed, event.phase) {
    (:run(_) | :chase(_), :start) => "start"
    (:run(_) | :chase(_), :end) => "end"
    (:pass(_), :start) => "be kicked"
    (:pass(_), :end) => "be received"
  }

  "{play.name_of(event.action)} to {verb}"
}
