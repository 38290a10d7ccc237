// Which moment of the finished day is being looked at.
import ../frames { each_frame }
import ../rules/review { Review }
import ../rules/units { Tick, day_ticks, ms_per_tick, ticks_per_second }

// A clip begins this long before the moment that it's about, and runs on for as long after.
const clip_margin = 2 * ticks_per_second

// Both times are in ticks. The replay is running for as long as it's short of `stop_time`.
pub var time = 0.0
var stop_time = 0.0

pub live is_running = @time < @stop_time

// The entry of the day's log that's being shown.
pub live tick: Tick = @time.to_int_clamped(0, day_ticks - 1)

pub fn seek(time: F64) {
  @time = time.clamp(0.0, F64(day_ticks))
  stop()
}

// A paper opens on the first change, since the sky is still empty at the start of the day.
pub fn rewind(review: Review) {
  seek(F64(review.changes.first()?.shift.start else day_ticks))
}

pub fn stop() { @stop_time = 0.0 }

pub fn play() {
  if @tick == day_ticks - 1 { @time = 0.0 }
  @stop_time = F64(day_ticks)
}

pub fn play_clip(start: Tick, end: Tick) {
  @time = F64(max(start - clip_margin, 0))
  @stop_time = F64(min(end + clip_margin, day_ticks))
  Window.scroll_into_view("replay")
}

task run {
  run while @is_running

  await each_frame(frame => @time = min(@time + frame.ms() / F64(ms_per_tick), @stop_time))
}
