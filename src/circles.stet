// Finds the cues that wait on each other. The graph library proposes groups of actions, and since
// its search isn't proved, they're checked here before anyone is blamed.
part of cues

spec fn is_real(wait: Wait, play: Play) -> Bool { play.needs(start_of(wait.action), wait.event) }

// A way to put the actions in order, with ties allowed.
spec data Ranking { ranks: List<Int> }

spec fn Ranking.of(self, action: Int) -> Int { @ranks.get(action) else 0 }

// No action comes before one that it waits for.
spec fn Ranking.respects(self, play: Play) -> Bool {
  every wait: Wait {
    if is_real(wait, play) { @of(wait.event.action) <= @of(wait.action) }
  }
}

// `action` can't be put before `other`, so it is `other` or a chain of waits leads there.
spec fn is_behind(action: Int, other: Int, play: Play) -> Bool {
  every ranking: Ranking {
    if ranking.respects(play) { ranking.of(other) <= ranking.of(action) }
  }
}

// What the action waits for is itself behind that action.
spec fn is_circular(wait: Wait, play: Play) -> Bool {
  is_real(wait, play) and is_behind(wait.event.action, wait.action, play)
}

pub spec fn has_no_circle(play: Play) -> Bool {
  opaque
  every wait: Wait { not is_circular(wait, play) }
}

// These waits all hold each other up.
spec fn is_circle(circle: [Wait], play: Play) -> Bool {
  circle.size > 0 and every wait in circle {
    is_real(wait, play)
      and every other in circle { is_behind(wait.event.action, other.action, play) }
  }
}

// Every circular wait is named, and no other is.
pub spec fn names_the_circles(deadlock: Deadlock, play: Play) -> Bool {
  opaque
  deadlock.circles.size > 0
    and (every circle in deadlock.circles { is_circle(circle, play) })
    and every wait: Wait {
      if is_circular(wait, play) {
        any circle in deadlock.circles { circle.has(wait) }
      }
    }
}

fn find_circles(play: Play, network: Graph, waits: [List<Event>]) -> Deadlock {
  proved require are_the_waits(waits, play)
  claim names_the_circles(result, play)

  labels = network.strongly_connected_components().labels
  groups = List.filled_by(waits.size, action => Int(labels[node_of(start_of(action))]))
  circles =
    circles_by(play, all_waits(play, waits), groups) else panic("the components are the circles")
  Deadlock { circles }
}

fn all_waits(play: Play, waits: [List<Event>]) -> List<Wait> {
  proved require are_the_waits(waits, play)
  claim every wait: Wait { result.has(wait) == is_real(wait, play) }

  var all = List<Wait>()
  for action, events in waits {
    invariant every wait: Wait {
      all.has(wait) == (wait.action < action and is_real(wait, play))
    }

    all.append(events.map(event => Wait { action, event }))
  }

  all
}

// `groups` numbers each action's group. It returns none if they're wrong.
fn circles_by(play: Play, waits: [Wait], groups: [Int]) -> List<List<Wait>>? {
  proved require every wait: Wait { waits.has(wait) == is_real(wait, play) }
  claim if result is some(circles) { names_the_circles(Deadlock { circles }, play) }

  // If no wait leads to a higher group, then a circle can't leave its own.
  if waits.any(
    wait => wait.event.action >= groups.size
      or wait.action >= groups.size
      or groups[wait.event.action] > groups[wait.action]
  ) {
    return none
  }

  prove Ranking { ranks: groups }.respects(play)
  inner = waits.filter(wait => groups[wait.event.action] == groups[wait.action])
  prove every wait: Wait {
    if is_circular(wait, play) { inner.has(wait) }
  }

  circles = inner.group_by(wait => groups[wait.action]).values()
  prove every circle in circles {
    every wait in circle { inner.has(wait) }
  }

  prove every wait in inner {
    any circle in circles { circle.has(wait) }
  }

  if circles.is_empty() or not circles.all(circle => is_joined(play, circle)) { return none }
  circles
}

// Whether chains of these waits lead from the first of them to all the rest, and back again.
fn is_joined(play: Play, circle: [Wait]) -> Bool {
  claim if result and every wait in circle { is_real(wait, play) } { is_circle(circle, play) }

  first = circle.first()?.action else return false
  ahead = reached(circle.map(wait => (wait.action, wait.event.action)), first)
  behind = reached(circle.map(wait => (wait.event.action, wait.action)), first)
  circle.all(wait => ahead.has(wait.action) and behind.has(wait.event.action))
}

// If a ranking falls along every link, it falls from `first` to `id`. So too if it rises.
spec fn is_linked(first: ActionId, id: ActionId, links: [(ActionId, ActionId)]) -> Bool {
  opaque
  every ranking: Ranking {
    (if every link in links { ranking.of(link.1) <= ranking.of(link.0) } {
      ranking.of(id) <= ranking.of(first)
    })
      and (if every link in links { ranking.of(link.1) >= ranking.of(link.0) } {
        ranking.of(id) >= ranking.of(first)
      })
  }
}

fn reached(links: [(ActionId, ActionId)], first: ActionId) -> Set<ActionId> {
  claim every id in result { is_linked(first, id, links) }

  leaving = links.group_by(link => link.0)
  var found = Set.of([first]), pending: List<ActionId> = [first]
  while pending.pop() is some(from) {
    invariant every id in found { is_linked(first, id, links) }
    invariant every id in pending { is_linked(first, id, links) }

    for link in leaving.get(from) else [] {
      invariant every id in found { is_linked(first, id, links) }
      invariant every id in pending { is_linked(first, id, links) }

      prove links.has(link) and link.0 == from
      prove is_linked(first, link.1, links)
      if found.add(link.1) { pending.push(link.1) }
    }
  }

  found
}
