// The list of friends, with each one's battery and latest news.
import avatar { Avatar }
import widgets/tabs
import ../play
import ../rules/friend { Friend }
import ../rules/phone { Phone }
import ./thread { Thread }
import ../rules/wording

pub view Inbox() {
  live everyone = List.filled_by(play.game.friends.size, index => index)
  live silent = @everyone.filter(index => not play.has_written(index))

  <tabs.Tabs
    id="friends"
    class="friends"
    aria-label="Friends"
    items={@everyone}
    disabled={@silent}
    selected={play.chosen}
    on.select={play.choose(value)}
  >
    view label(index) {
      if play.game.friends.get(index) is some(one) {
        <Contact one={one} unread={play.unread_count(index)}/>
      }
    }
  </tabs.Tabs>
  <tabs.Panel id="friends" class="conversation" style.--friend={play.friend.person.color}>
    <Thread/>
  </tabs.Panel>
}

view Contact(one: Friend, unread: Int) {
  <span class="contact" class.home={one.is_home()} style.--friend={one.person.color}>
    <Avatar class="face" name={one.person.title} aria-hidden="true"/>
    <b>{one.person.title}</b>
    <Battery of={one.phone}/>
    <small>
      {if play.game.is_over() { fate_of(one) } else { news_of(one) }}
    </small>
    if unread > 0 {
      <span class="unread" role="img" aria-label="{unread} unread">"{unread}"</span>
    }
  </span>
}

// This says only what the player could know, so a dead phone hides whether its owner is walking.
fn news_of(one: Friend) -> Text {
  last = one.phone.messages.last() else return "No word yet"
  if one.is_home() { return "With you" }
  if one.phone.is_dead() { return "Phone dead" }
  if one.goal is not none { return "Walking" }
  if last.occasion == :nag and play.game.company_of(one).is_empty() {
    "Restless"
  } else {
    "Waiting"
  }
}

fn fate_of(one: Friend) -> Text {
  if one.trail.find_where(spot => one.square.is_home(spot)) is some(second) {
    return "Found at {wording.clock_time(play.game.midnight - second)}"
  }

  "{one.spot().steps_to(one.square.home)} steps away"
}

view Battery(of: Phone) {
  <span
    class="battery"
    class.low={of.bars <= 1}
    role="img"
    aria-label={of.bars.with_noun("bar", "bars")}
  >
    for bar in 0..of.starting_bars { <i class.full={bar < of.bars}></i> }
  </span>
}
