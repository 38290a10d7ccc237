// The player's needle, and the ways to move it.
import browser
import ./frames { each_frame }
import ./game
import ./rules/units { Percent }

// The pointer reaches the end of the scale this far in from each side, as the slider below does.
const side_margin = 0.14

// An arrow key moves the needle a little at once, and then steadily for as long as it's held.
const points_per_press = 2.0
const points_per_second = 70.0

pub var position = 50.0
var is_left_held = false
var is_right_held = false

// The fingers that are on the window or the slider, earliest first.
var fingers = List<Int>()

pub live percent: Percent = @position.round().to_int_clamped(0, 100)

// A key or a drag can still be held during a pause, when the player can't see the needle.
pub fn move_to(percent: F64) {
  if game.phase != :paused { @position = percent.clamp(0.0, 100.0) }
}

pub fn note_finger(pointer: PointerEvent) {
  if pointer.touch and not @fingers.has(pointer.id) { @fingers.push(pointer.id) }
}

fn lift_finger(id: Int) { @fingers.retain(finger => finger != id) }

pub fn follow(pointer: PointerEvent) {
  note_finger(pointer)
  if pointer.touch and @fingers.first() != pointer.id { return }
  move_to((pointer.x / pointer.width - side_margin) / (1.0 - 2.0 * side_margin) * 100.0)
}

pub fn press(event: KeyEvent) {
  if event.alt or event.ctrl or event.meta { return }
  match event.key {
    "ArrowLeft" => @is_left_held = true
    "ArrowRight" => @is_right_held = true
    else => return
  }

  event.prevent_default()
  if not event.repeat { push(points_per_press) }
}

pub fn release(event: KeyEvent) {
  if event.key == "ArrowLeft" { @is_left_held = false }
  if event.key == "ArrowRight" { @is_right_held = false }
}

pub fn let_go() {
  @is_left_held = false
  @is_right_held = false
}

fn push(points: F64) {
  if @is_left_held == @is_right_held { return }
  move_to(if @is_right_held { @position + points } else { @position - points })
}

task glide {
  run while @is_left_held or @is_right_held

  await each_frame(frame => push(points_per_second * frame.ms() / 1000.0))
}

// A finger may be lifted over a pause or the paper, so the whole page listens for that. A key or a
// finger that's let go in another window is never reported.
task release_holds {
  window.on_pointerup(pointer => lift_finger(pointer.pointer_id), capture: true)
  window.on_pointercancel(pointer => lift_finger(pointer.pointer_id), capture: true)
  loop {
    await Window.wait_for(["blur", "visibilitychange"])
    let_go()
    @fingers.clear()
  }
}
