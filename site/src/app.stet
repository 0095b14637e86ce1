import ./rules/night { Night }
import ./views/board { Board }

var game = Night.quiet.new_game(1)

view Page() {
  <main class="dark"><Board shown={@game.square}/></main>
}
