import widgets/dialog
import ../game
import ../input
import ../taps
import ./help { Help }

pub view PauseDialog() {
  <dialog.Dialog
    aria-label="Paused"
    on.close={game.resume()}
    on.keydown={input.key_down_outside_play(event)}
  >
    <div class="stack">
      <h1>"Paused"</h1>
      <div class="prose"><Help/></div>
      <div class="row">
        <button
          class="primary"
          autofocus
          on.click={game.resume()}
          on.touchend={taps.if_no_click_comes(event.handle, game.resume)}
        >
          "Resume"
        </button>
        <button class="ghost" on.click={game.ask_to_start_over()}>"Start over"</button>
      </div>
    </div>
  </dialog.Dialog>
}
