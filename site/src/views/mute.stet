// The button and the key that turn the sound off, on every screen.
import browser
import icons { Icon }
import widgets/shortcuts { Command }
import ../chimes
import ../taps

const commands: List<Command<Text>> = [Command { id: "mute", label: "Mute", keys: "m" }]

var listener = shortcuts.Listener()

// A press leaves the focus where it was, so Enter and Space still work a card's own button.
pub view MuteButton() {
  <div on.mount={window.on_keydown(event => hear_key(event), capture: true)}>
    <button
      class="icon panel mute"
      popover="manual"
      aria-label="Mute"
      aria-pressed={chimes.is_muted}
      title="Mute (M)"
      on.mount={Window.show_above_modals(element)}
      on.mousedown.prevent={}
      on.click={chimes.toggle()}
      on.touchend={taps.if_no_click_comes(event.handle, chimes.toggle)}
    >
      if chimes.is_muted { <Icon name={icons.volume_x}/> } else { <Icon name={icons.volume_2}/> }
    </button>
  </div>
}

// A keydown never leaves a dialog, so this hears each one on its way in.
fn hear_key(event: KeyboardEvent) {
  press = KeyEvent {
    key: event.key,
    code: event.code,
    shift: event.shift_key,
    ctrl: event.ctrl_key,
    alt: event.alt_key,
    meta: event.meta_key,
  }

  if @listener.press(press, commands) is none { return }
  event.prevent_default()

  // If nothing has the focus, Stet would send the key again to <main>, and it would count twice.
  event.stop_propagation()
  if not event.repeat { chimes.toggle() }
}
