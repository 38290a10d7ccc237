// Where a tick and a mix fall on the chart, in CSS pixels.
import ../rules/units { day_ticks }

pub data Plot { left: F64, right: F64, top: F64, bottom: F64 }

// The margins hold the labels, and a mark for each animal.
pub fn Plot.new(width: F64, height: F64) -> Plot {
  Plot { left: 40.0, right: width - 8.0, top: 46.0, bottom: height - 38.0 }
}

pub fn Plot.x_of_time(self, time: F64) -> F64 { @left + (@right - @left) * time / F64(day_ticks) }

pub fn Plot.x(self, tick: Int) -> F64 { @x_of_time(F64(tick)) }

pub fn Plot.y(self, percent: Int) -> F64 { @bottom - (@bottom - @top) * F64(percent) / 100.0 }

pub fn Plot.time_at(self, x: F64) -> F64 { (x - @left) / (@right - @left) * F64(day_ticks) }
