// A game of bringing lost friends together before midnight, by text message.
import ./play
import ./views/board { Board }
import ./views/forecast { Odds, SightLines }
import ./views/hint { Hint }
import ./views/inbox { Inbox }
import ./views/landmarks { Landmarks }
import ./views/procession { Procession }
import ./views/reply_menu { ReplyMenu }
import ./views/shading { Shading }
import ./views/top_bar { TopBar }

view Page() {
  <main>
    <TopBar/>
    <aside><Inbox/><Hint/></aside>
    <Board shown={play.game.square}>
      <Shading area={play.area} color={play.friend.person.color}/>
      <Procession of={play.game.square.parade} second={play.game.second}/>
      <SightLines/>
      <Landmarks/>
      <Odds/>
    </Board>
    <ReplyMenu/>
  </main>
}
