// The proofs take `Clue.is_true` as the meaning of a message. This checks the words themselves,
// against a second account of the square that shares no geometry with the first.
import math { tau }
import random
import ./game { Game }
import ./night { Night }
import ./phone { Reply }
import ./spot { Spot }
import ./square { Kind, Landmark, Square }
import ./wording

fn distance(from: Spot, to: Spot) -> F64 { F64(to.x - from.x).hypot(F64(to.y - from.y)) }

fn is_marching(place: Square, row: Int, second: Int) -> Bool {
  0 <= second - (place.parade.start + row) < place.parade.length
}

fn is_in_sight(landmark: Landmark, here: Spot, place: Square, second: Int) -> Bool {
  there = landmark.spot
  if distance(here, there) > F64(landmark.kind.sight) { return false }
  if landmark.kind.noun == "clock" or (here.x - 24) * (there.x - 24) >= 0 { return true }
  rows_to_avenue = (there.y - here.y) * (here.x - 24).abs() / (here.x - there.x).abs()
  not is_marching(place, here.y + rows_to_avenue, second)
}

fn direction(here: Spot, there: Spot) -> Str {
  degrees = (F64(there.y - here.y).atan2(F64(there.x - here.x)) * 360.0 / tau).round()
  if degrees.abs() < 45.0 { return "station" }
  if degrees.abs() > 135.0 { return "opera" }
  if degrees > 0.0 { "river" } else { "cathedral" }
}

fn true_sentences(here: Spot, place: Square, second: Int) -> List<Text> {
  seen = place.landmarks.filter(landmark => is_in_sight(landmark, here, place, second))
  var sentences = List<Text>()
  for kind in Kind.all {
    twins = seen.filter(landmark => landmark.kind == kind)
    nearest = twins.min_by(landmark => distance(here, landmark.spot)) else {
      sentences.push("I can't see any {kind.noun}")
      continue
    }

    steps = distance(here, nearest.spot)
    how_far = if steps <= 6.0 { "quite close" } else { "a way off" }
    side = direction(here, nearest.spot)
    sentences.push("I can see a {kind.noun}")
    sentences.push("The nearest {kind.noun} I can see is {how_far}, toward the {side}")
    if steps <= 2.0 { sentences.push("I'm at a {kind.noun}") }
    for other in seen {
      sentences.push("I can see a {kind.noun} and a {other.kind.noun}")
    }
  }

  if distance(here, place.home) <= 2.0 { sentences.push("I'm at your fountain") }
  if 22 <= here.x <= 26 and [-1, 0, 1].any(row => is_marching(place, here.y + row, second)) {
    sentences.push("The parade is right in front of me")
  }

  sentences
}

fn play_at_random(seed: Int) -> Game {
  var dice = random.new(seed), played = Night.packed.new_game(seed)
  while not played.is_over() {
    kind = if dice.chance(0.3) { Kind.clock } else { Kind.all[dice.below(Kind.all.size)] }
    reply: Reply = if dice.chance(0.3) { :ask(kind) } else { :send(kind) }
    if dice.chance(0.15) { _ = played.reply(dice.below(6), reply) }
    played.tick()
  }

  played
}

test "every sentence about a place or a companion was true when it was sent" {
  played = play_at_random(each(1..=30))
  for sender in played.friends {
    for message in sender.phone.messages {
      here = sender.trail[message.second]
      truths = true_sentences(here, played.square, message.second)
      words = wording.of_clues(message.clues)
      for sentence in words.split('.') { expect sentence.is_blank() or truths.has(sentence.trim()) }

      :arrived(company) = message.occasion else continue
      for other in played.friends {
        expect not company.has(other.person) or other.trail[message.second] == here
      }
    }
  }
}
