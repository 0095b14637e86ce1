// The proofs take `Clue.is_true` as the meaning of a message. This checks the words themselves,
// against a second account of the square that shares no geometry with the first.
import math { tau }
import random { Rng }
import ./friend { Friend }
import ./game { Game }
import ./night { Night }
import ./person { Person }
import ./phone { Message, Occasion, Reply }
import ./spot { Spot }
import ./square { Kind, Landmark, Square }
import ./wording

fn distance(from: Spot, to: Spot) -> F64 { F64(to.x - from.x).hypot(F64(to.y - from.y)) }

fn is_marching(place: Square, row: Int, second: Int) -> Bool {
  0 <= second - (place.parade.start + row) < place.parade.length
}

fn is_on_the_route(here: Spot, place: Square, second: Int) -> Bool {
  23 <= here.x <= 25 and second < place.parade.start + here.y + place.parade.length
}

fn is_in_sight(landmark: Landmark, here: Spot, place: Square, second: Int) -> Bool {
  there = landmark.spot
  if distance(here, there) > F64(landmark.kind.sight) { return false }
  if landmark.kind.noun == "clock" or (here.x - 24) * (there.x - 24) >= 0 { return true }
  rows_to_avenue = (there.y - here.y) * (here.x - 24).abs() / (here.x - there.x).abs()
  not is_marching(place, here.y + rows_to_avenue, second)
}

fn direction(here: Spot, there: Spot) -> Str {
  degrees = (F64(there.y - here.y).atan2(F64(there.x - here.x)) * 360.0 / tau).round()
  if degrees.abs() < 45.0 { return "station" }
  if degrees.abs() > 135.0 { return "opera" }
  if degrees > 0.0 { "river" } else { "cathedral" }
}

// Of two that are equally near, it's the one toward the cathedral, and then toward the opera.
fn nearest_in_sight(kind: Kind, here: Spot, place: Square, second: Int) -> Landmark? {
  place.landmarks
    .filter(landmark => landmark.kind == kind and is_in_sight(landmark, here, place, second))
    .min_by(landmark => (distance(here, landmark.spot), landmark.spot.y, landmark.spot.x))
}

fn true_sentences(here: Spot, place: Square, second: Int) -> List<Text> {
  seen = place.landmarks.filter(landmark => is_in_sight(landmark, here, place, second))
  var sentences = List<Text>()
  for kind in Kind.all {
    nearest = nearest_in_sight(kind, here, place, second) else {
      sentences.push("I can't see any {kind.noun}")
      continue
    }

    steps = distance(here, nearest.spot)
    how_far = if steps <= 6.0 { "quite close" } else { "a way off" }
    side = direction(here, nearest.spot)
    sentences.push("I can see a {kind.noun}")
    sentences.push("The nearest {kind.noun} I can see is {how_far}, toward the {side}")
    if steps <= 2.0 { sentences.push("I'm at a {kind.noun}") }
    for other in seen {
      sentences.push("I can see a {kind.noun} and a {other.kind.noun}")
    }
  }

  if distance(here, place.home) <= 2.0 { sentences.push("I'm at your fountain") }
  if 22 <= here.x <= 26 and [-1, 0, 1].any(row => is_marching(place, here.y + row, second)) {
    sentences.push("The parade is right in front of me")
  }

  if is_on_the_route(here, place, second) {
    sentences.push("I'm on the avenue, in the parade's way")
  }

  sentences
}

// These say nothing about where anyone is. Any other sentence has to be shown to be true.
const small_talk: List<Text> = [
  "Where did you all go", "I turned round for ONE second", "OK, nobody panic",
  "Dear friend, I appear to be lost", "Wait, which fountain", "So I followed a dog",
  "Hellooo", "Don't forget me", "I can't feel my toes", "I'm starting to panic",
  "Is this thing switched on", "Not waiting much longer", "The dog has left", "Any news",
  "Where are you", "I can't stand here all night",
]

// People say these only once they're found.
const cheers: List<Text> = [
  "THERE you are", "Is that your hat", "That's your hat", "I never doubted us", "Behind you",
  "Kind regards, Otto", "Ohh, THIS fountain", "Found you", "Long story",
]

fn true_answer(reply: Reply, sender: Friend, played: Game) -> Text {
  (here, place, second) = (sender.spot(), played.square, played.second)
  match reply {
    :ask(kind) => if nearest_in_sight(kind, here, place, second) is none { "No" } else { "Yes" }
    :send(kind) => {
      nearest = nearest_in_sight(kind, here, place, second) else return "Go where"
      expect sender.goal == nearest
      if distance(here, nearest.spot) <= 2.0 { "Easy" } else { "On my way" }
    }
    :stop(_) => {
      expect (sender.goal is none) != is_on_the_route(here, place, second)
      if sender.goal is none { "OK, stopping" } else { "I can't stop here" }
    }
  }
}

// What someone can say of their walk, if their goal a second ago was `old_goal`.
fn true_news(sender: Friend, old_goal: Landmark?, played: Game) -> Text? {
  (here, second) = (sender.spot(), played.second)
  match (old_goal, sender.goal) {
    (none, some(goal)) if goal == nearest_in_sight(goal.kind, here, played.square, second) =>
      "Off to the {goal.kind.noun}"
    (some(_), some(_)) if sender.trail[second - 1] == here => "I can't get through"
    (some(goal), none) if distance(here, goal.spot) <= 2.0 => true_arrival(sender, played)
    (none, none) => true_welcome(sender, played)
    else => none
  }
}

fn true_arrival(sender: Friend, played: Game) -> Text {
  var names = played.friends
    .filter(one => one.person != sender.person and one.spot() == sender.spot() and one.goal is none)
    .map(one => one.person.title)
  final = names.pop() else return "Made it"
  if names.is_empty() { return "Made it, and I'm with {final}" }
  "Made it, and I'm with {names.join(", ")} and {final}"
}

fn true_welcome(sender: Friend, played: Game) -> Text? {
  var names = played.friends
    .filter(one => one.spot() == sender.spot() and one.goal is none)
    .filter(one => one.trail[played.second - 1] != one.spot())
    .map(one => one.person.title)
  final = try names.pop()
  if names.is_empty() { "{final} is here" } else { "{names.join(", ")} and {final} are here" }
}

fn sentences_of(words: Str) -> List<Text> {
  var sentences = List<Text>()
  plain = words.replace("!", ".").replace("?", ".")
  for sentence in plain.split('.') {
    if not sentence.is_blank() { sentences.push(sentence.trim()) }
  }

  sentences
}

type Event = tick | reply(to: Size, words: Reply)

// Returns the sentences that the event led to, having checked each against what's so just then.
fn check_what_follows(event: Event, edit played: Game) -> List<Text> {
  before = played.friends.map(one => (one.phone.messages.size, one.goal))
  match event {
    :tick => played.tick()
    :reply(to, words) => _ = played.reply(to, words)
  }

  var heard = List<Text>()
  for index, sender in played.friends {
    (count, old_goal) = before[index]
    for message in sender.phone.messages[count..] {
      var truths = true_sentences(sender.spot(), played.square, played.second)
      truths += if truths.has("I'm at your fountain") { cheers } else { small_talk }
      match event {
        :tick => if true_news(sender, old_goal, played) is some(news) { truths.push(news) }
        :reply(_, words) => truths.push(true_answer(words, sender, played))
      }

      for sentence in sentences_of(wording.of_message(message, sender.person)) {
        expect truths.has(sentence)
        heard.push(sentence)
      }
    }
  }

  heard
}

// Few random walks cross the avenue, so this sends people over it, and often stops them there.
fn meddling(reader: Friend, kind: Kind, edit dice: Rng) -> Reply? {
  here = reader.spot()
  if reader.goal is not none {
    return if dice.chance(if 23 <= here.x <= 25 { 0.5 } else { 0.05 }) { :stop(kind) } else { none }
  }

  there = (try nearest_in_sight(kind, here, reader.square, reader.now())).spot
  if (here.x - 24) * (there.x - 24) < 0 { :send(kind) } else { none }
}

// Returns the game as it ended, and all the sentences that were checked on the way.
fn play_at_random(seed: Int, has_stops: Bool) -> (Game, List<Text>) {
  var dice = random.new(seed), played = Night.packed.new_game(seed), heard = List<Text>()
  while not played.is_over() {
    kind = if dice.chance(0.3) { Kind.clock } else { Kind.all[dice.below(Kind.all.size)] }
    reply: Reply = if dice.chance(0.3) { :ask(kind) } else { :send(kind) }
    if dice.chance(0.15) {
      heard += check_what_follows(:reply(dice.below(6), reply), edit played)
    }

    for to in 0..6 {
      if has_stops and meddling(played.friends[to], kind, edit dice) is some(words) {
        heard += check_what_follows(:reply(to, words), edit played)
      }
    }

    heard += check_what_follows(:tick, edit played)
  }

  (played, heard)
}

// The messages and paths that are shown after midnight have to agree with each other too.
fn check_the_record(played: Game) {
  for sender in played.friends {
    for message in sender.phone.messages {
      here = sender.trail[message.second]
      truths = true_sentences(here, played.square, message.second)
      words = wording.of_clues(message.clues)
      for sentence in words.split('.') { expect sentence.is_blank() or truths.has(sentence.trim()) }

      company = match message.occasion {
        :arrived(named) | :joined(named) => named
        else => continue
      }

      for other in played.friends {
        expect not company.has(other.person) or other.trail[message.second] == here
      }
    }
  }
}

test "every sentence of every message was true when it was sent" {
  set_time_limit(120s)
  (played, _) = play_at_random(each(1..=30), each(false, true))
  check_the_record(played)
}

test "no bright dot is on a landmark, or at the player's fountain unless the message says so" {
  set_time_limit(120s)
  (played, _) = play_at_random(each(1..=10), each(false, true))
  for sender in played.friends {
    for message in sender.phone.messages {
      is_found = wording.of_clues(message.clues) == "I'm at your fountain."
      for dot in message.bright_dots {
        expect played.square.landmarks.all(landmark => distance(dot, landmark.spot) > 1.0)
        expect is_found == (distance(dot, played.square.home) <= 2.0)
      }
    }
  }
}

test "those games include every kind of opening" {
  set_time_limit(120s)
  var missing: List<Text> = [
    "Yes", "No", "Go where", "Easy", "On my way", "Off to the clock", "I can't get through",
    "Made it", "Made it, and I'm with Mia", "So I followed a dog", "Any news", "Found you",
    "Jonas is here",
  ]
  has_stops = each(false, true)
  if has_stops { missing = ["OK, stopping", "I can't stop here"] }
  for seed in 1..=30 {
    if missing.is_empty() { break }
    (_, heard) = play_at_random(seed, has_stops)
    missing.retain(sentence => not heard.has(sentence))
  }

  expect missing == []
}

test "nobody's manner says anything about where they are, until they're found" {
  who = each(Person.all)
  for occasion in [Occasion.hello, :nag, :found_you] {
    said = sentences_of(wording.of_message(Message { second: 0, occasion, clues: [] }, who))
    harmless = if occasion == :found_you { cheers } else { small_talk }
    expect said.size > 0 and said.all(sentence => harmless.has(sentence))
  }
}

test "from every stone, people pick the nearest in sight, and ties go as promised" {
  place = Night.packed.new_game(each(1..=3)).square
  for second in [0, 55, 100, 145] {
    for here in spot.every_spot() {
      for kind in Kind.all {
        expect place.nearest_seen(here, kind, second) == nearest_in_sight(kind, here, place, second)
      }
    }
  }
}
