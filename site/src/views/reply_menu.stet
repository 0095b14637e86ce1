// The three things that can be said about the landmark that was tapped.
import browser
import icons { Icon }
import widgets/floating { Placement }
import widgets/menus { ContextMenu, MenuItem }
import ../keys
import ../play
import ../rules/friend { Friend }
import ../rules/phone { Reply }
import ../rules/wording
import ./landmarks

const below_landmark = Placement { align: :center, gap: -12 }
const above_hint = Placement { side: :top, align: :center, window_padding: 0 }

// `index` is the landmark's place in the square's list.
pub view ReplyMenu(index: Size) {
  var is_phone = min(Window.size().0, Window.size().1) <= 500

  task hear_shortcuts {
    document.on_keydown(event => keys.intercept(event), capture: true)
  }

  kind = play.game.square.landmarks[index].kind

  // On a phone, a menu beside the landmark would hide most of the square.
  <ContextMenu
    anchor={:element(if @is_phone { ".hint" } else { "#landmark-{index}" })}
    placement={if @is_phone { above_hint } else { below_landmark }}
    popup_label="Reply"
    on.close={landmarks.close_menu()}
  >
    <p class="recipient" style.color={play.friend.person.color}>{heading(play.friend)}</p>
    <Choice reply={:ask(kind)}/>
    <Choice reply={:send(kind)}/>
    <Choice reply={:stop(kind)}/>
  </ContextMenu>
}

view Choice(reply: Reply) {
  <MenuItem
    class="choice"
    disabled={not play.friend.can_be_told(reply)}
    on.click={play.reply(reply)}
  >
    match reply {
      :ask(_) => <Icon name={icons.eye}/>
      :send(_) => <Icon name={icons.footprints}/>
      :stop(_) => <Icon name={icons.hand}/>
    }
    {wording.of_reply(reply)}
  </MenuItem>
}

fn heading(reader: Friend) -> Text {
  name = reader.person.title
  if reader.is_home() { return "{name} is already with you" }
  match reader.phone.bars {
    0 => "{name}'s phone is dead"
    1 => "Text {name}, for the last bar"
    else => "Text {name}, for 1 of {reader.phone.bars} bars"
  }
}
