// The loop for whatever moves with time: the day, a held key's needle, and the replay.
import ./rules/units { ms_per_tick }

// When the frame before this one came, and when this one did, in milliseconds.
pub type Frame { last: F64, now: F64 }

// A slow frame counts as one tick, so a slow screen slows things down, and nothing jumps.
fn limited(ms: F64) -> F64 { min(ms, F64(ms_per_tick)) }

pub fn Frame.ms(self) -> F64 { limited(@now - @last) }

// Each time is rounded, and not their difference, so that no fractions are lost over a day.
pub fn Frame.whole_ms(self) -> Size { limited(@now.floor() - @last.floor()).to_int_clamped() }

// Calls `step` for every frame after the next one, until the task that awaits it is stopped.
pub fn each_frame(step: fn(Frame)) {
  var last = await Window.next_frame()
  loop {
    now = await Window.next_frame()
    step(Frame { last, now })
    last = now
  }
}
