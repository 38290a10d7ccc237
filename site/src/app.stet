import ./needle
import ./stage { Stage }

view Page() {
  <div class="room dark" on.keydown={needle.press(event)} on.keyup={needle.release(event)}>
    <header>
      <h1>"Turning to Dogs " <em>"by Evening"</em></h1>
    </header>
    <Stage/>
  </div>
}
