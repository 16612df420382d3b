// Why the agenda's order is right.
part of cues

proof fn need_is_an_edge(
  play: Play,
  waits: [List<Event>],
  edges: [(Int, Int)],
  event: Event,
  needed: Event,
) {
  require are_the_waits(waits, play),
    has_edges_for(edges, waits, waits.size),
    play.needs(event, needed)
  claim edges.has((node_of(event), node_of(needed)))

  // Without these, the search is slow to find the right row of `waits`.
  prove event.action < waits.size

  if event.phase == :start { prove waits[event.action].has(needed) }
}

proof fn nodes_in_order_are_a_schedule(
  play: Play,
  waits: [List<Event>],
  edges: [(Int, Int)],
  nodes: [u32],
  events: [Event],
) {
  require are_the_waits(waits, play), has_edges_for(edges, waits, waits.size)
  require nodes.size == events.size == 2 * waits.size
  require every at in 0..nodes.size { node_of(events[at]) == nodes[at] < nodes.size }
  require every node in 0..nodes.size {
    any each in nodes { each == node }
  }

  require every at in 0..nodes.size {
    every edge in edges {
      if edge.0 == nodes[at] {
        any sooner in 0..at { nodes[sooner] == edge.1 }
      }
    }
  }

  claim is_schedule(events, play)

  pigeonhole(range_list(0, nodes.size), node => node, nodes.map(node => Int(node)))
  prove events.all_distinct(event => event)
  prove every event: Event {
    if event.action < play.actions.size { events.has(event) }
  } by {
    prove any each in nodes { each == node_of(event) }
  }

  prove every at in 0..events.size {
    every needed: Event {
      if play.needs(events[at], needed) { edges.has((node_of(events[at]), node_of(needed))) }
    }
  } by {
    need_is_an_edge(play, waits, edges, events[at], needed)
  }
}

spec fn count_of(received: [Int], event: Event) -> Int { received.get(node_of(event)) else 0 }

// The event's count is the most that any of its needs has, plus one if it's a reception itself.
spec fn is_counted(received: [Int], play: Play, event: Event) -> Bool {
  opaque
  before = count_of(received, event) - Int(play.is_reception(event))
  before >= 0
    and (every needed: Event {
      if play.needs(event, needed) { count_of(received, needed) <= before }
    })
    and (before == 0 or any needed: Event {
      play.needs(event, needed) and count_of(received, needed) == before
    })
}

spec fn are_counts(received: [Int], play: Play) -> Bool {
  received.size == 2 * play.actions.size and every event: Event {
    if event.action < play.actions.size { is_counted(received, play, event) }
  }
}

proof fn counting_goes_on(play: Play, order: [Event], at: Int, before: [Int], after: [Int]) {
  require is_schedule(order, play), 0 <= at < order.size
  require every event: Event {
    if event != order[at] { count_of(before, event) == count_of(after, event) }
  }

  require every done in 0..at { is_counted(before, play, order[done]) }
  claim every done in 0..at { is_counted(after, play, order[done]) }
}

spec fn is_sorted_by(order: [Event], received: [Int]) -> Bool {
  every j in 0..order.size {
    every i in 0..j { count_of(received, order[i]) <= count_of(received, order[j]) }
  }
}

proof fn sorting_keeps_needs_first(play: Play, received: [Int], events: [Event], order: [Event]) {
  require is_schedule(events, play), are_counts(received, play)
  require is_permutation(order, events), is_sorted_by(order, received)
  require every j in 0..order.size {
    every i in 0..j {
      if count_of(received, order[i]) == count_of(received, order[j]) {
        appears_before(events, order[i], order[j])
      }
    }
  }

  claim is_schedule(order, play)

  prove every i in 0..order.size {
    every j in i..order.size { not play.needs(order[i], order[j]) }
  }
}

// Each pass waits for the one before it, so their counts rise.
proof fn later_pass_counts_more(play: Play, received: [Int], earlier: ActionId, later: ActionId) {
  require are_counts(received, play), earlier < later
  require play.is_reception(end_of(earlier)), play.is_reception(end_of(later))
  decreases later
  claim count_of(received, end_of(earlier)) < count_of(received, end_of(later))

  previous = play.actions[..later].find_last_where(action => action.deed is :pass(_)) else earlier
  prove play.needs(start_of(later), end_of(previous)) and play.needs(end_of(later), start_of(later))
  if earlier < previous { later_pass_counts_more(play, received, earlier, previous) }
}

// An event that counts a reception, and isn't that reception, needs another that counts it.
proof fn count_is_inherited(play: Play, received: [Int], reception: Event, event: Event) {
  require are_counts(received, play), play.is_reception(reception)
  require event != reception, event.action < play.actions.size
  require count_of(received, event) >= count_of(received, reception)
  claim any needed: Event {
    play.needs(event, needed) and count_of(received, needed) >= count_of(received, reception)
  }

  if play.is_reception(event) {
    later_pass_counts_more(
      play,
      received,
      min(event.action, reception.action),
      max(event.action, reception.action),
    )
  }
}

proof fn reception_is_first_of_its_count(play: Play, received: [Int], order: [Event], at: Int) {
  require is_schedule(order, play), are_counts(received, play)
  require 0 <= at < order.size, play.is_reception(order[at])
  claim every sooner in 0..at {
    count_of(received, order[sooner]) < count_of(received, order[at])
  }

  first =
    order.find_where(event => count_of(received, event) >= count_of(received, order[at])) else at
  if first < at { count_is_inherited(play, received, order[at], order[first]) }
}

proof fn sorting_puts_receptions_last(play: Play, received: [Int], order: [Event]) {
  require is_schedule(order, play), are_counts(received, play), is_sorted_by(order, received)
  claim receives_last(order, play)

  prove every later in 0..order.size {
    every at in 0..later {
      if play.is_reception(order[at]) {
        any between in at..later { play.needs(order[later], order[between]) }
      }
    }
  } by {
    reception_is_first_of_its_count(play, received, order, at)
    count_is_inherited(play, received, order[at], order[later])
  }
}

proof fn schedule_rules_out_circles(play: Play, order: [Event]) {
  require is_schedule(order, play)
  claim has_no_circle(play)

  ranking = Ranking {
    ranks: range_list(0, play.actions.size).map(id => order.find(start_of(id)) else 0),
  }

  prove every wait: Wait {
    if is_real(wait, play) { ranking.of(wait.event.action) < ranking.of(wait.action) }
  }
}
