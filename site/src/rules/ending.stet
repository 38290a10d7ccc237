// How a day ended, which is what its paper's notices say.

pub type Ending =
  | from_link  // It doesn't count.
  | repeat     // It was dealt, but another tab had the same day, and finished it first.
  | counted(is_new_best: Bool, trouble: Trouble?)

// What went wrong in saving a day that counted. If several things did, it's the first of these.
pub type Trouble = day_not_saved | best_not_saved | disk_not_written
