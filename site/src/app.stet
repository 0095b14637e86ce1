// A game of bringing lost friends together before midnight, by text message.
import ./play
import ./views/board { Board }
import ./views/inbox { Inbox }
import ./views/landmarks { Landmarks }
import ./views/reply_menu { ReplyMenu }
import ./views/shading { Shading }
import ./views/top_bar { TopBar }

view Page() {
  <main class="dark">
    <TopBar/>
    <aside><Inbox/></aside>
    <Board shown={play.game.square}>
      <Shading area={play.area} color={play.friend.person.color}/>
      <Landmarks/>
    </Board>
    <ReplyMenu/>
  </main>
}
