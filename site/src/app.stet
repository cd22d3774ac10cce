import browser
import widgets/dialog
import widgets/shortcuts { Command }
import ./chimes
import ./game
import ./input
import ./speaker { BrowserSpeaker, Speaker }
import ./stage { Stage }
import ./taps
import ./views/cards { TitleCard, WinterCard }
import ./views/ending { EndingCard, FlightCaption }
import ./views/hud { Hud }
import ./views/mute { MuteButton }
import ./views/pause { PauseDialog }

with Speaker = BrowserSpeaker {}

// No code starts a note while the sound is off.
claim before Speaker.ring { not chimes.is_muted }

type Shortcut = pause | take_back

const commands: List<Command<Shortcut>> = [
  Command { id: Shortcut.pause, label: "Pause", keys: "p" },
  Command { id: Shortcut.pause, label: "Pause", keys: "escape" },
  Command { id: Shortcut.take_back, label: "Take back", keys: "b" },
]

var listener = shortcuts.Listener()

// Whether a pinch has made the page larger than the screen.
var is_enlarged = false

task follow_pinches {
  view = window.visual_viewport else return
  loop {
    @is_enlarged = view.scale > 1.001
    _ = await view.next_resize()
  }
}

task pause_when_left {
  loop {
    await Window.wait_for(["blur", "visibilitychange"])
    game.leave_window()
  }
}

fn press_key(event: KeyEvent) {
  if game.phase != :playing {
    input.key_down_outside_play(event)
    return
  }

  match @listener.press(event, commands) {
    some(_) if event.repeat => {}
    some(:pause) => game.pause()
    some(:take_back) => game.take_back()
    none => input.key_down_in_play(event)
  }
}

view Page() {
  <main
    class="dark"
    class.enlarged={@is_enlarged}
    on.keydown={press_key(event)}
    on.keyup={input.key_up(event)}
    on.pointerup={input.pointer_up(event)}
    on.pointercancel={input.pointer_up(event)}
    on.touchstart={taps.note_landing(event.handle)}
  >
    <Stage key={game.seed}/>
    if game.phase is :playing | :paused { <Hud/> }
    match game.phase {
      :title => <TitleCard/>
      :paused => <PauseDialog/>
      :winter => <WinterCard/>
      :flight => <FlightCaption/>
      :ending => <EndingCard/>
      :playing | :freezing => {}
    }
    <dialog.ConfirmDialog/>
    <MuteButton/>
  </main>
}
