// What the evening paper says about the day as a whole.
import ../rules/changes { Change, Verdict }
import ../rules/review { Errors }
import ../rules/storm { Storm }
import ../rules/units { Percent, day_ticks }
import ../wording { tenths }

table Weather | opening: Str {
  dogs        | "Dogs at first"
  mixed       | "Mixed at first"
  cats        | "Cats at first"
}

table weather_of(mix: Percent) -> Weather {
  0..=39  => :dogs
  40..=60 => :mixed
  else    => :cats
}

pub fn headline(storm: Storm) -> Text {
  (morning, evening) = (weather_of(storm.mix_at(0)), weather_of(storm.mix_at(day_ticks)))
  if morning == evening {
    return "{morning.opening}, and {evening.name} again by evening"
  }

  if evening == :mixed { return "{morning.opening}, turning mixed by evening" }
  "{morning.opening}, turning to {evening.name} by evening"
}

pub fn outcome(errors: Errors) -> Text {
  lead = errors.forecaster - errors.player
  if lead > 0 { return "You beat the forecaster by {tenths(lead)} points." }
  if lead < 0 { return "The forecaster beat you by {tenths(-lead)} points." }
  "You tied with the forecaster."
}

// Counts each verdict that was given, as in "2 caught, 1 missed".
pub fn verdict_counts(changes: [Change]) -> Text {
  var parts = List<Text>()
  for verdict in Verdict.all {
    count = changes.count(change => change.verdict == verdict)
    if count > 0 { parts.push("{count} {verdict.label.lower_ascii()}") }
  }

  parts.join(", ")
}
