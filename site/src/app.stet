import ./game
import ./input
import ./stage { Stage }
import ./views/cards { WinterCard }
import ./views/hud { Hud }

// A key that's let go in another window is never reported.
task release_on_blur {
  loop {
    await Window.wait_for(["blur"])
    input.release_all()
  }
}

view Page() {
  <main
    class="dark"
    on.keydown={if game.phase == :playing { input.key_down(event) }}
    on.keyup={input.key_up(event)}
  >
    <Stage/>
    if game.phase == :playing { <Hud/> }
    if game.phase == :winter { <WinterCard/> }
    if game.phase == :title {
      <button class="primary hatch" autofocus on.click={game.wake()}>"Hatch"</button>
    }
  </main>
}
