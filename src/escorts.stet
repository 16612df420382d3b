// Finds who's marking or pressing the receiver as each pass arrives.
import ./geometry { Distance, distance }
import ./play { Play, PlayerId, start_of }
import ./rehearsal { Rehearsal }

pub data Escort { defender: PlayerId, distance: Distance }

// Returns a list for each kick, in the order that the defenders are listed.
pub fn escorts_of(play: Play, played: Rehearsal) -> List<List<Escort>> {
  transfers = played.ball.transfers
  var escorts = List.filled(played.kicks.size, List<Escort>())
  for id, end in played.chase_ends {
    (defender, start) = (play.actions[id].player, played.schedule.times[start_of(id)])
    :chase(chase) = play.actions[id].deed else panic("only a chase is given up")

    // These are the passes whose last millisecond is part of the chase.
    first = transfers.partition_point(transfer => transfer.flight.arrival() <= start)
    for at in first..transfers.partition_point(transfer => transfer.flight.arrival() <= end) {
      transfer = transfers[at]
      if chase.target is :player(marked) and marked != transfer.to { continue }
      place = played.tracks[defender].position(transfer.flight.arrival())
      escorts[at].push(Escort { defender, distance: distance(place, transfer.flight.to) })
    }
  }

  for edit list in escorts { list.sort_by(escort => escort.defender) }
  escorts
}
