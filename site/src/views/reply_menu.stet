// The two things that can be said about the landmark that was tapped.
import icons { Icon }
import widgets/floating { Placement }
import widgets/menus { ContextMenu, MenuItem }
import ../play
import ../rules/friend { Friend }
import ../rules/phone { Reply }
import ../rules/wording
import ./landmarks

pub view ReplyMenu() {
  index = landmarks.tapped else return
  kind = play.game.square.landmarks[index].kind

  <ContextMenu
    anchor={:element("#landmark-{index}")}
    placement={Placement { align: :center, gap: -14 }}
    popup_label="Reply"
    on.close={landmarks.close_menu()}
  >
    <p class="recipient" style.color={play.friend.person.color}>{heading(play.friend)}</p>
    <Choice reply={:ask(kind)}/>
    <Choice reply={:send(kind)}/>
  </ContextMenu>
}

view Choice(reply: Reply) {
  <MenuItem class="choice" disabled={not play.friend.can_be_reached()} on.click={play.reply(reply)}>
    <Icon name={if reply is :ask(_) { icons.eye } else { icons.footprints }}/>
    {wording.of_reply(reply)}
  </MenuItem>
}

fn heading(reader: Friend) -> Text {
  name = reader.person.title
  if reader.is_home() { return "{name} is already with you" }
  match reader.phone.bars {
    0 => "{name}'s phone is dead"
    1 => "Text {name}, for the last bar"
    else => "Text {name}, for 1 of {reader.phone.bars} bars"
  }
}
