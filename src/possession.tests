import ./ball { Kick }
import ./fixtures { spot }

fn flight_at(time: Int) -> Flight {
  kick = Kick { from: spot(0, 0), time, speed: 10_000, slowing: 2000 }
  Flight { kick, to: spot(9, 0), duration: 1000 }
}

test "each pass leaves from the last receiver, even if it's played first time" {
  var ball = Possession(2)
  expect ball.holder() == 2
  ball.pass_to(0, flight_at(0))
  ball.pass_to(1, flight_at(1000))
  expect ball.holder() == 1
  expect ball.transfers.map(each => (each.from, each.to)) == [(2, 0), (0, 1)]
}
