// A game of bringing lost friends together before midnight, by text message.
import widgets/tooltips { Tooltips }
import ./keys
import ./play
import ./replay
import ./rules/draft { Draft }
import ./rules/friend { Friend }
import ./rules/game { Game }
import ./views/announcer { Announcer }
import ./views/board { Board }
import ./views/everyone { Everyone }
import ./views/fireworks { Countdown, Fireworks }
import ./views/forecast { Odds, SightLines }
import ./views/hint { Hint }
import ./views/inbox { Inbox }
import ./views/landmarks { Landmarks }
import ./views/midnight { Rewind, Verdict }
import ./views/pause { PauseDialog }
import ./views/people { People, Trails }
import ./views/procession { Procession }
import ./views/reply_menu { ReplyMenu }
import ./views/shading { BrightDots, Shading }
import ./views/title { Title }
import ./views/top_bar { TopBar }

// Only a landmark can begin a draft, and only a choice in the menu can send it. There's no other
// way to reply, for any handler or task.
claim never uses Draft.begin except [landmarks.LandmarkButton]
claim never uses Draft.send except [reply_menu.Choice]
claim never uses Game.reply except [Draft.send]
claim never uses Friend.receive except [Game.reply]

view Page() {
  <main on.keydown={keys.press(event)}>
    if not play.is_at_title { <TopBar/> }
    <aside>
      if play.is_at_title { <Title/> } else { <Messages/> }
    </aside>
    <Picture/>
    if landmarks.tapped is some(index) { <ReplyMenu index={index}/> }
    if play.is_paused { <PauseDialog/> }
    <Announcer/>
    <Tooltips/>
  </main>
}

view Messages() {
  if play.game.is_over() { <Verdict/> }
  <Inbox/>
  if play.game.is_over() { <Rewind/> } else { <Hint/> }
}

view Picture() {
  is_over = play.game.is_over()
  is_shaded = if is_over { replay.is_at_message } else { not play.is_showing_everyone }
  is_lost = not is_over and not play.friend.is_home()
  color = play.friend.person.color
  home = play.game.square.home

  <Board shown={play.game.square} is_crowd_faint={play.is_showing_everyone}>
    if is_shaded { <Shading area={play.area} color={color}/> }
    <Procession
      of={play.game.square.parade}
      second={replay.second}
      pace={if is_over { replay.pace } else { play.pace }}
    />
    <SightLines/>
    <Landmarks/>
    // The dots go behind the people only once their own sender is among them.
    if is_shaded and not is_lost {
      <BrightDots area={play.area} color={color} home={home}/>
    }
    if is_over { <Trails/> }
    <People/>
    if is_shaded and is_lost {
      <BrightDots area={play.area} color={color} home={home}/>
    }
    if play.is_showing_everyone { <Everyone/> }
    <Odds/>
    if is_over { <Fireworks/> } else { <Countdown/> }
  </Board>
}
