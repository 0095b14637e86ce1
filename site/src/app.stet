// A game of bringing lost friends together before midnight, by text message.
import widgets/tooltips { Tooltips }
import ./play
import ./views/board { Board }
import ./views/forecast { Odds, SightLines }
import ./views/hint { Hint }
import ./views/inbox { Inbox }
import ./views/landmarks { Landmarks }
import ./views/pause { PauseDialog }
import ./views/procession { Procession }
import ./views/reply_menu { ReplyMenu }
import ./views/shading { Shading }
import ./views/title { Title }
import ./views/top_bar { TopBar }

view Page() {
  <main>
    if not play.is_at_title { <TopBar/> }
    <aside>
      if play.is_at_title {
        <Title/>
      } else {
        <Inbox/>
        <Hint/>
      }
    </aside>
    <Board shown={play.game.square}>
      <Shading area={play.area} color={play.friend.person.color}/>
      <Procession of={play.game.square.parade} second={play.game.second} pace={play.pace}/>
      <SightLines/>
      <Landmarks/>
      <Odds/>
    </Board>
    <ReplyMenu/>
    if play.is_paused { <PauseDialog/> }
    <Tooltips/>
  </main>
}
