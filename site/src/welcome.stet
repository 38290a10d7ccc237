// The card that explains the game and starts it.
import storage
import ./almanac/almanac
import ./bests { best_in }
import ./game
import ./link
import ./paused
import ./questions
import ./rules/storm { Rain }
import ./saved
import ./wording { link_notice, paused_at, tenths }

table outlook(rain: Rain) -> Str {
  :drizzle    => "Long spells, and big changes."
  :downpour   => "A steady soaking, with a few surprises."
  :cloudburst => "Thick and fast, with quick, sly changes."
}

pub view Welcome() {
  <section class="welcome paper light">
    <h2>"It’s raining cats and dogs."</h2>
    <p class="introduction">
      "But how much of it is cats? Keep the needle on your best guess. The mix holds for a while, "
      "then shifts without warning, and a statistical forecaster is watching the same sky."
    </p>
    <div class="segmented" role="group" aria-label="How hard it rains">
      for rain in Rain.all {
        <button aria-pressed={game.rain == rain} on.click={game.choose(rain)}>{rain.label}</button>
      }
    </div>
    <p class="outlook muted">
      if link.seed_in(game.rain) is some(seed) {
        "You’ve been sent storm no. {seed}. " <span>{link_notice}</span>
      } else {
        {outlook(game.rain)}
      }
    </p>
    if best_in(game.rain) is some(best) {
      <p class="best badge">"Your best: {tenths(best)} points out"</p>
    }
    <div class="row">
      <Offer/>
      <button class="primary" autofocus on.click={questions.ask_to_start()}>"Start the day"</button>
      <button id="open-almanac" on.click={almanac.open()}>"Almanac"</button>
    </div>
    <small class="muted">"Move the mouse, drag, or hold ← →. A day takes 72 seconds."</small>
  </section>
}

view Offer() {
  var offered = paused.day()
  live _other_tabs = storage.watch(saved.paused_day_key, on.outside_change: @offered = paused.day())

  // A tab that has been asleep may not have heard what the others did.
  fn pick_up() {
    @offered = paused.day()
    if @offered is some(day) { game.pick_up(day) }
  }

  if @offered is some(day) {
    <button
      class="offer"
      aria-label="Pick up your day"
      aria-describedby="offered"
      on.click={pick_up()}
    >
      "Pick up your day "
      <small id="offered">{paused_at(day)}</small>
    </button>
  }
}
