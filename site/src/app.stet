import icons { Icon }
import widgets/dialog
import widgets/shortcuts
import widgets/toasts
import widgets/tooltips
import ./game
import ./needle
import ./report/report { Report }
import ./stage { Stage }

type Shortcut = pause

const commands = [shortcuts.Command { id: Shortcut.pause, label: "Pause", keys: "p" }]

var listener = shortcuts.Listener()

fn press(event: KeyEvent) {
  if game.phase is :welcome | :playing { needle.press(event) }
  if event.repeat { return }
  shortcut = @listener.press(event, commands) else return
  match shortcut {
    :pause => if game.phase == :paused { game.resume() } else { game.pause() }
  }
}

view Page() {
  <div class="room dark" on.keydown={press(event)} on.keyup={needle.release(event)}>
    <header>
      <h1>"Turning to Dogs " <em>"by Evening"</em></h1>
      if game.phase is :playing | :paused {
        <button
          class="ghost icon"
          aria-label="Pause"
          data-tip="Pause"
          data-tip-keys="P"
          on.click={game.pause()}
        >
          <Icon name={icons.pause}/>
        </button>
      }
    </header>
    if game.review is some(review) {
      <Report review={review}/>
    } else {
      <Stage/>
    }
    if game.phase == :paused { <Paused/> }
    <toasts.ToastList/>
    <tooltips.Tooltips/>
  </div>
}

view Paused() {
  <dialog.Dialog
    class="paper light"
    aria-label="Paused"
    on.close={game.resume()}
    on.keydown={press(event)}
    on.keyup={needle.release(event)}
  >
    <h2>"Rain stopped play"</h2>
    <p>"The animals will wait where they are."</p>
    <footer>
      <button on.click={game.leave()}>"Give up this day"</button>
      <button class="primary" autofocus on.click={game.resume()}>"Carry on"</button>
    </footer>
  </dialog.Dialog>
}
