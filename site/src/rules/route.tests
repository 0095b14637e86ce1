import ./samples { at, small_square }
import ./square { Landmark }

test "a chain of landmarks takes a reply for each link" {
  var chain = small_square()
  chain.landmarks = [
    Landmark { kind: :fountain, spot: at(5, 5) },
    Landmark { kind: :clock, spot: at(12, 5) },
    Landmark { kind: :tree, spot: at(20, 5) },
  ]
  routes = Routes(chain)
  expect [14, 20, 32, 33].map(x => routes.replies_from(at(x, 5))) == [some(1), 2, 3, none]
  expect routes.dead_ends() == 0
}

test "a landmark is a dead end if there's no way on from even one side of it" {
  // No fountain can be seen from the east side of the western clock.
  routes = Routes(small_square())
  expect routes.dead_ends() == 5 and routes.replies_from(at(18, 10)) is none
}
