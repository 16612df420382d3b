// Why a play whose events can be put in order has no circle.
part of cues

proof fn need_is_an_edge(
  play: Play,
  waits: [List<Event>],
  edges: [(Int, Int)],
  event: Event,
  needed: Event,
) {
  require are_the_waits(waits, play),
    has_edges_for(edges, waits, waits.size),
    play.needs(event, needed)
  claim edges.has((node_of(event), node_of(needed)))

  // Without these, the search is slow to find the right row of `waits`.
  prove event.action < waits.size

  if event.phase == :start { prove waits[event.action].has(needed) }
}

proof fn nodes_in_order_are_a_schedule(
  play: Play,
  waits: [List<Event>],
  edges: [(Int, Int)],
  nodes: [u32],
  events: [Event],
) {
  require are_the_waits(waits, play), has_edges_for(edges, waits, waits.size)
  require nodes.size == events.size == 2 * waits.size
  require every at in 0..nodes.size { node_of(events[at]) == nodes[at] < nodes.size }
  require every node in 0..nodes.size {
    any each in nodes { each == node }
  }

  require every at in 0..nodes.size {
    every edge in edges {
      if edge.0 == nodes[at] {
        any sooner in 0..at { nodes[sooner] == edge.1 }
      }
    }
  }

  claim is_schedule(events, play)

  pigeonhole(range_list(0, nodes.size), node => node, nodes.map(node => Int(node)))
  prove events.all_distinct(event => event)
  prove every event: Event {
    if event.action < play.actions.size { events.has(event) }
  } by {
    prove any each in nodes { each == node_of(event) }
  }

  prove every at in 0..events.size {
    every needed: Event {
      if play.needs(events[at], needed) { edges.has((node_of(events[at]), node_of(needed))) }
    }
  } by {
    need_is_an_edge(play, waits, edges, events[at], needed)
  }
}

proof fn schedule_rules_out_circles(play: Play, order: [Event]) {
  require is_schedule(order, play)
  claim has_no_circle(play)

  ranking = Ranking {
    ranks: range_list(0, play.actions.size).map(id => order.find(start_of(id)) else 0),
  }

  prove every wait: Wait {
    if is_real(wait, play) { ranking.of(wait.event.action) < ranking.of(wait.action) }
  }
}
