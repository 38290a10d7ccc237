// The colors that mean something, on the dial and on the chart. style.css has them too.
import ../rules/changes { Verdict }

pub const cat_color = "#e07b1a"
pub const dog_color = "#3f74c9"
pub const player_color = "#c81e4a"
pub const forecaster_color = "#0d8577"
pub const truth_color = "#2b2530"
pub const paper_color = "#f8f1e1"

// Both charts have these for their axes.
pub const label_color = "#6b6157"
pub const grid_color = "#e4dac4"

// The chart, its key and the table of changes all take a verdict's color from here.
pub table verdict_color(verdict: Verdict) -> Literal {
  :ahead or :caught     => "#2c7028"
  :slow                 => "#9c5700"
  :missed               => player_color
  :in_place or :excused => truth_color
}
