// A slow model of the marks and the bright dots. It's told only what the player is told, so if the
// game always agrees with it, the marks give nothing else away.
import random { Rng }
import ./clue { all_true }
import ./friend { Friend }
import ./game { Game, Start }
import ./night { Night }
import ./phone { Message, Reply }
import ./spot { Spot, every_spot }
import ./square { Kind, Square }
import ./wording
import ./parade

// What the page says of a lost friend whose phone works. Of a dead phone, it says nothing.
data Report { is_walking: Bool, group: List<Int> }

fn reports(played: Game) -> List<Report?> {
  played.friends.map(one => {
    if not one.can_be_reached() { return none }
    group = played.company_of(one).map(who => Int(who)) + [Int(one.person)]
    some(Report { is_walking: one.goal is not none, group })
  })
}

// `stops` has the hollow marks, if they were last heard of on the way.
data Belief { places: Set<Spot>, stops: Set<Spot>? = none }

fn Belief.marks(self) -> Set<Spot> { @stops else @places }

type Onlooker { square: Square, standable: List<Spot>, beliefs: List<Belief> }

fn Onlooker.new(square: Square, friends: Size) -> Onlooker {
  standable = every_spot().filter(
    spot => spot.squared_distance(square.home) > 4
      and square.landmarks.all(landmark => spot.squared_distance(landmark.spot) > 1)
  )
  Onlooker {
    square,
    standable,
    beliefs: List.filled(friends, Belief { places: Set.of(standable) }),
  }
}

fn those_of(spots: Set<Spot>, is_kept: fn(Spot) -> Bool) -> Set<Spot> {
  var kept = Set<Spot>()
  for spot in spots {
    if is_kept(spot) { _ = kept.add(spot) }
  }

  kept
}

fn Onlooker.let_a_second_pass(edit self, news: [Report?]) {
  for who, told in news {
    report = told else continue
    edit belief = @beliefs[who]
    stops = copy belief.stops else continue
    for spot in copy belief.places {
      for neighbor in spot.surroundings(1) { _ = belief.places.add(neighbor) }
    }

    if not report.is_walking {
      belief = Belief { places: those_of(belief.places, spot => stops.has(spot)) }
    }
  }
}

fn Onlooker.pool(edit self, news: [Report?]) {
  for who, told in news {
    report = told else continue
    var shared = copy @beliefs[who]
    for other in report.group {
      theirs = @beliefs[other]
      if shared.stops is some(stops) {
        shared.stops = those_of(stops, spot => theirs.marks().has(spot))
      } else {
        shared.places = those_of(shared.places, spot => theirs.marks().has(spot))
      }

      if news[other] is not none {
        shared.places = those_of(shared.places, spot => theirs.places.has(spot))
      }
    }

    for other in report.group { @beliefs[other] = shared }
  }
}

// Someone who has just been stopped is on the same stone as all whom the page now says they're
// with.
fn Onlooker.notice_company(edit self, reader: Int, earlier: [Report?], news: [Report?]) {
  walking = earlier[reader] else panic("a dead phone has read a reply")
  report = news.filter_map(told => told).first_where(told => told.group.has(reader)) else return
  for host in report.group.filter(other => not walking.group.has(other)) {
    theirs = copy @beliefs[host].marks()
    @beliefs[reader].places = those_of(@beliefs[reader].places, spot => theirs.has(spot))
  }
}

// Returns the bright dots that the message should have.
fn Onlooker.read(edit self, message: Message, sender: Int, group: [Int]) -> List<Spot> {
  var belief = copy @beliefs[sender]
  bright_dots = @standable.filter(
    spot => belief.places.has(spot) and all_true(message.clues, @square, spot, message.second)
  )
  belief.places = Set.of(bright_dots)
  if message.occasion is :answer(:send(kind)) | :wandering(kind)
      and message.clues != [:cannot_see(kind)] {
    picks =
      Set.of(bright_dots.filter_map(spot => @square.nearest_seen(spot, kind, message.second)?.spot))
    belief.stops =
      Set.of(@standable.filter(spot => picks.any(pick => spot.squared_distance(pick) <= 4)))
  }

  if wording.opening(message, :mia) == "OK, stopping." { belief.stops = none }
  for who in group { @beliefs[who] = belief }
  bright_dots
}

// Reads the messages that have come since there were `counts` of them. `news` is as they were sent.
fn Onlooker.check_dots(edit self, played: Game, counts: [Int], news: [Report?]) {
  for who, one in played.friends {
    if one.is_home() { continue }
    for message in one.phone.messages[counts[who]..] {
      report = news[who] else panic("a dead phone has sent a message")
      expect message.bright_dots == @read(message, who, report.group)
    }
  }
}

fn Onlooker.check_marks(self, played: Game) {
  for who, one in played.friends {
    if one.is_home() { continue }
    expected = @beliefs[who].marks()
    expect one.marks.are_hollow == (@beliefs[who].stops is not none)
    expect one.marks.stones.size == expected.size
      and one.marks.stones.all(spot => expected.has(spot))
    expect one.goal is not none or one.marks.stones.has(one.spot())
  }
}

// Meetings are rare in games of random replies, so this often sends someone where another has gone.
fn any_reply(reader: Friend, played: Game, edit dice: Rng) -> Reply {
  kind = Kind.all[dice.below(Kind.all.size)]
  if dice.chance(0.25) { return :ask(kind) }
  to_meet = Kind.all.first_where(other_kind => {
    picked = played.square.nearest_seen(reader.spot(), other_kind, played.second) else return false
    not picked.is_beside(reader.spot())
      and played.friends.any(other => other.goal == picked or picked.is_beside(other.spot()))
  })

  :send(if dice.chance(0.8) { to_meet else kind } else { kind })
}

// Few stops would be anywhere awkward, so those who are get stopped more often.
fn chance_of_stop(walker: Friend, played: Game) -> F64 {
  is_in_a_crowd = played.friends.count(other => other.spot() == walker.spot()) > 1
  if is_in_a_crowd or parade.is_on_avenue(walker.spot()) { 0.3 } else { 0.03 }
}

type StopSight =
  | alone
  | last_bar
  | dead_phone_is_led
  | on_a_waiting_friend
  | on_a_dead_phone
  | unheeded

fn sights_of_a_stop(reader: Size, before: Game, after: Game) -> List<StopSight> {
  one = after.friends[reader]
  if one.goal is not none { return [:unheeded] }
  var sights = List<StopSight>()
  if one.phone.is_dead() { sights.push(:last_bar) }
  if after.company_of(one).is_empty() { sights.push(:alone) }
  for who in after.company_of(one) {
    other = before.friends[Int(who)]
    if other.goal is none {
      sights.push(if other.phone.is_dead() { :on_a_dead_phone } else { :on_a_waiting_friend })
    } else if other.phone.is_dead() {
      sights.push(:dead_phone_is_led)
    }
  }

  sights
}

type Sight =
  | dead_phone_comes
  | dead_phone_is_fetched
  | dead_phones_meet
  | walkers_fall_in_step
  | last_bar_leads
  | group_is_held_up

fn sights_of_a_second(before: Game, after: Game) -> List<Sight> {
  var sights = List<Sight>()
  for who, one in after.friends {
    if one.is_home() { continue }
    company = after.company_of(one).map(other => after.friends[Int(other)])
    has_met = company.size > before.company_of(before.friends[who]).size
    is_all_dead =
      company.size > 0 and one.phone.is_dead() and company.all(other => other.phone.is_dead())
    said = one.phone.messages.get(before.friends[who].phone.messages.size)?.occasion
    if said is some(:joined(_)) { sights.push(:dead_phone_comes) }
    if said is some(:arrived(_)) and has_met and company.any(other => other.phone.is_dead()) {
      sights.push(:dead_phone_is_fetched)
    }

    if has_met and is_all_dead { sights.push(:dead_phones_meet) }
    if has_met and one.goal is not none and not is_all_dead { sights.push(:walkers_fall_in_step) }
    if not has_met and one.goal is not none and is_all_dead { sights.push(:last_bar_leads) }
    if said == :held_up and company.size > 0 { sights.push(:group_is_held_up) }
  }

  sights
}

fn Onlooker.check_reply(edit self, to: Size, reply: Reply, edit played: Game) -> Bool {
  (counts, news) = (played.friends.map(one => Int(one.phone.messages.size)), reports(played))
  if not played.reply(to, reply) { return false }
  if reply is :stop(_) { @notice_company(to, news, reports(played)) }
  @check_dots(played, counts, news)
  @pool(reports(played))
  @check_marks(played)
  true
}

// Everyone starts close to Mia, so that walkers often pass over each other's stones.
fn huddled(usual: Game) -> Game {
  middle = usual.friends[0].spot()
  stones = middle.surroundings(3)
    .filter(spot => not parade.is_on_avenue(spot) and usual.square.landmark_beside(spot) is none)
    .sorted_by(spot => spot.squared_distance(middle))
  starts = List.filled_by(6, who => Start {
    person: usual.friends[who].person,
    spot: stones[who],
    bars: who + 1,
  })

  Game(usual.square, starts, usual.midnight)
}

fn watch_a_game(seed: Int, has_stops: Bool) -> (List<Sight>, List<StopSight>) {
  var dice = random.new(seed), played = Night.packed.new_game(seed)
  if has_stops and seed % 2 == 0 { played = huddled(played) }
  var sights = List<Sight>(), stops = List<StopSight>()
  var onlooker = Onlooker(played.square, 6)
  onlooker.check_dots(played, List.filled(6, 0), reports(played))
  while not played.is_over() {
    while dice.chance(0.25) {
      to = dice.below(6)
      if played.friends[to].phone.messages.is_empty() { continue }
      reply = any_reply(played.friends[to], played, edit dice)
      _ = onlooker.check_reply(to, reply, edit played)
    }

    for to in 0..6 {
      if not has_stops or played.friends[to].phone.messages.is_empty() { continue }
      if not dice.chance(chance_of_stop(played.friends[to], played)) { continue }
      unstopped = copy played
      if onlooker.check_reply(to, :stop(Kind.all[dice.below(Kind.all.size)]), edit played) {
        stops += sights_of_a_stop(to, unstopped, played)
      }
    }

    before = copy played
    played.tick()
    news = reports(played)
    onlooker.let_a_second_pass(news)
    onlooker.pool(news)
    onlooker.check_dots(played, before.friends.map(one => Int(one.phone.messages.size)), news)
    onlooker.check_marks(played)
    sights += sights_of_a_second(before, played)
  }

  (sights, stops)
}

test "every mark and bright dot is just what the player could have worked out" {
  set_time_limit(120s)
  _ = watch_a_game(each(1..=30), each(false, true))
}

test "those games include every way of meeting" {
  set_time_limit(240s)
  var missing = List.filled_by(Sight.all.size, index => Sight.all[index])
  for seed in 1..=30 {
    if missing.is_empty() { break }
    (sights, _) = watch_a_game(seed, false)
    missing.retain(sight => not sights.has(sight))
  }

  expect missing == []
}

test "those games include every way of stopping" {
  set_time_limit(240s)
  var missing = List.filled_by(StopSight.all.size, index => StopSight.all[index])
  for seed in 1..=30 {
    if missing.is_empty() { break }
    (_, stops) = watch_a_game(seed, true)
    missing.retain(sight => not stops.has(sight))
  }

  expect missing == []
}
