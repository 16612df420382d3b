// Who has the ball, and when.
import ./ball { Flight, Kick, ends_by }
import ./play { ActionId, Pass, PlayerId }

// A pass that has been kicked, or would have been if it weren't unreachable.
pub data Kicked { action: ActionId, pass: Pass, kick: Kick }

pub data Transfer { from: PlayerId, to: PlayerId, flight: Flight } where from != to

pub type Possession { pub readonly first: PlayerId, pub readonly transfers: List<Transfer> }
  // Only the player who has the ball passes it.
  claim every i in 0..@transfers.size {
    @transfers[i].from == if i == 0 { @first } else { @transfers[i - 1].to }
  }
  // No pass is kicked until every earlier one has arrived.
  claim every i in 0..@transfers.size {
    every j in 0..i {
      ends_by(@transfers[j].flight, @transfers[i].flight.kick.time)
    }
  }

pub fn Possession.new(first: PlayerId) -> Possession { Possession { first, transfers: [] } }

// The player who ends up with the ball.
pub fn Possession.holder(self) -> PlayerId { @transfers.last()?.to else @first }

pub fn Possession.pass_to(edit self, receiver: PlayerId, flight: Flight) {
  require receiver != @holder()
  require if @transfers.last() is some(last) { last.flight.arrival() <= flight.kick.time }

  @transfers.push(Transfer { from: @holder(), to: receiver, flight })
}

// After `passes` passes, their last receiver has the ball at `time`, and hasn't kicked it yet.
pub spec fn is_held(ball: Possession, passes: Int, time: Int) -> Bool {
  0 <= passes <= ball.transfers.size
    and (passes == 0 or ends_by(ball.transfers[passes - 1].flight, time))
    and (passes == ball.transfers.size or time < ball.transfers[passes].flight.kick.time)
}

// After `passes` passes, the next one is on its way at `time`.
pub spec fn is_traveling(ball: Possession, passes: Int, time: Int) -> Bool {
  0 <= passes < ball.transfers.size
    and ball.transfers[passes].flight.kick.time <= time
    and not ends_by(ball.transfers[passes].flight, time)
}

pub proof fn ball_is_always_somewhere(ball: Possession, time: Int) {
  claim any passes: Int {
    is_held(ball, passes, time) or is_traveling(ball, passes, time)
  }

  spec arrived =
    ball.transfers.find_where(each => not ends_by(each.flight, time)) else ball.transfers.size
  prove is_held(ball, arrived, time) or is_traveling(ball, arrived, time)
}

pub proof fn ball_is_never_in_two_places(ball: Possession, time: Int, a: Int, b: Int) {
  claim not (is_held(ball, a, time) and is_traveling(ball, b, time))
  claim if is_held(ball, a, time) and is_held(ball, b, time) { a == b }
  claim if is_traveling(ball, a, time) and is_traveling(ball, b, time) { a == b }
}
