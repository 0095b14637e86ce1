import ./friend { Friend }
import ./phone { Reply }

test "a square has four of everything, and the player is at a fountain" {
  made = Night.quiet.new_game(each(1..=20)).square
  expect Kind.all.all(kind => made.landmarks.count(one => one.kind == kind) == 4)
  expect made.landmark_beside(made.home)?.kind == :fountain
}

test "a seed always gives the same game, and another seed gives another" {
  expect Night.busy.new_game(7) == Night.busy.new_game(7)
  expect Night.busy.new_game(7).square != Night.busy.new_game(8).square
}

fn send_the_best_way(edit played: Game, index: Size, routes: Routes) {
  (here, now) = (played.friends[index].spot(), played.second)
  fewest = routes.replies_from(here)
  kind = Kind.all.first_where(one => routes.replies_by_way_of(one, here, now) == fewest) else return
  _ = played.reply(index, :send(kind))
}

test "everyone can be brought home in time, by a player who knows where they are" {
  var played = each(Night.quiet, :busy, :packed).new_game(each(1..=8))
  routes = Routes(played.square)
  while not played.is_over() {
    turn = played.second % 10
    if turn < played.friends.size and played.friends[turn].goal is none {
      send_the_best_way(edit played, turn, routes)
    }

    played.tick()
  }

  expect played.found_count() == played.friends.size
}

test "whatever is replied, friends who have met never part, and nobody stays in the parade" {
  set_time_limit(120s)
  seed = each(1..=12)

  // Replies that begin at once use up the bars before the parade has gone.
  (has_stops, first_reply) = each((false, 0), (true, 0), (true, 130))
  var dice = random.new(seed), played = Night.packed.new_game(seed)
  for _ in 0..first_reply { played.tick() }
  while not played.is_over() {
    companies = played.friends.map(one => played.company_of(one))
    kind = Kind.all[dice.below(Kind.all.size)]
    reply: Reply = if dice.chance(0.2) { :ask(kind) } else { :send(kind) }
    if dice.chance(0.2) { _ = played.reply(dice.below(6), reply) }
    for index in 0..6 {
      chance = if parade.is_on_avenue(played.friends[index].spot()) { 0.5 } else { 0.02 }
      if has_stops and dice.chance(chance) { _ = played.reply(index, :stop(kind)) }
    }

    played.tick()

    for index, one in played.friends {
      expect companies[index].all(other => played.company_of(one).has(other))
      if one.goal is not none or not parade.is_on_avenue(one.spot()) { continue }

      // Only a stop can leave someone waiting on the avenue, and only once the parade has gone by.
      expect has_stops
      for second in played.second..=played.midnight {
        expect not played.square.parade.occupies(one.spot(), second)
      }
    }
  }
}

test "a walk ends at its landmark, from any direction and whichever side a friend waits on" {
  set_time_limit(120s)
  seed = each(1..=6)
  var dice = random.new(seed)
  made = Night.quiet.new_game(seed).square
  starts = every_spot().filter(spot => is_lost(spot, made))
  for _ in 0..150 {
    var mia = Friend(:mia, made, starts[dice.below(starts.size)], 1)
    mia.head_for(Kind.all[dice.below(Kind.all.size)])
    goal = copy mia.goal else continue
    sides = goal.spot.surroundings(2).filter(spot => 2 <= spot.squared_distance(goal.spot) <= 4)
    waiting = sides[dice.below(sides.size)]

    // Nothing is seen from over 13 steps away, and the parade isn't due yet.
    for _ in 0..26 { mia.advance(waiting) }
    expect mia.goal is none and (mia.spot() == waiting or mia.is_home())
  }
}
