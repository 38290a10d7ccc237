// The evening paper, which reports on a finished day.
import browser
import icons { Icon }
import widgets/toasts
import ../almanac/almanac
import ../game
import ../invitation { Invitation }
import ../questions
import ../rules/ending { Ending, Trouble }
import ../rules/review { Review }
import ../rules/storm { Rain, Seed }
import ../wording { link_notice, tenths }
import ./bulletin { headline, outcome, verdict_counts }
import ./chart_view { Chart }
import ./masthead { Masthead }
import ./moments { Changes, Chases }
import ./replay_view { Replay }

pub type Edition = tonight(Ending) | old_day(number: Int)

pub action copy_link(rain: Rain, seed: Seed) {
  skip if running

  query = Invitation { rain, seed }.query()
  link = "{window.location.origin}{window.location.pathname}{query}"
  if await Clipboard.write(link) {
    toasts.show("Link copied. Whoever opens it gets this same storm.", kind: :success)
  } else {
    toasts.show("This browser wouldn’t copy the link. It’s {link}", kind: :error, duration: 0s)
  }
}

pub view Report(review: Review, rain: Rain, seed: Seed, edition: Edition) {
  <main class="report paper light">
    <Masthead
      left="{rain.label}, storm no. {seed}"
      right="Rainfall: {review.round.cats.with_noun("cat", "cats")}, {review.round.dogs.with_noun("dog", "dogs")}"
    />
    <header>
      <hgroup>
        <h2 tabindex="-1" autofocus>{headline(review.round.storm)}</h2>
        <p><strong>"{review.errors.rank().title}."</strong> " {outcome(review.errors)}"</p>
        match edition {
          :tonight(ending) => <Notice ending={ending}/>
          :old_day(number) => <p class="edition">"Day {number}, from your almanac"</p>
        }
      </hgroup>
      <div class="row">
        if edition is :tonight(_) {
          <button class="primary" on.click={questions.ask_to_start()}>"Another day"</button>
          <button class="ghost" on.click={game.leave()}>"Change the rain"</button>
          <button id="open-almanac" class="ghost" on.click={almanac.open()}>"Almanac"</button>
        } else {
          <button class="primary" on.click={almanac.close_paper()}>
            <Icon name={icons.arrow_left}/>"Back to the almanac"
          </button>
        }
        <button class="ghost" on.click={copy_link(rain, seed)}>
          <Icon name={icons.link}/>"Share"
        </button>
      </div>
    </header>
    <Figures review={review} is_new_best={edition is :tonight(:counted(true, _))}/>
    <div id="replay" class="spread">
      <Chart review={review}/>
      <Replay round={review.round}/>
    </div>
    <div class="spread">
      <Changes changes={review.changes}/>
      <Chases review={review}/>
    </div>
  </main>
}

table warning(trouble: Trouble) -> Str {
  :day_not_saved    => "This browser wouldn’t save the day, so it couldn’t be kept in your almanac."
  :best_not_saved   => "This browser wouldn’t save your best."
  :disk_not_written => "This browser couldn’t write to its disk, so the day and its best may not last."
}

view Notice(ending: Ending) {
  match ending {
    :from_link => <p class="link-notice">{link_notice}</p>
    :repeat => <p class="repeat-notice">
      "You’ve already finished this day in another tab, so it doesn’t count again."
    </p>
    :counted(_, some(trouble)) => <p class="lost-notice" role="alert">{warning(trouble)}</p>
    :counted(_, none) => {}
  }
}

view Figures(review: Review, is_new_best: Bool) {
  live followed = review.changes.count(change => change.player is :followed(_, _))

  <dl class="figures">
    <div>
      <dt>
        "Your average error "
        if is_new_best { <span class="badge success">"New best"</span> }
      </dt>
      <dd class="player">"{tenths(review.errors.player)} points"</dd>
      <dd>"Left at 50%, it would be {tenths(review.errors.idle)}"</dd>
    </div>
    <div>
      <dt>"The forecaster’s"</dt>
      <dd class="forecaster">"{tenths(review.errors.forecaster)} points"</dd>
      <dd>"It saw only what you saw"</dd>
    </div>
    <div>
      <dt>"Changes followed"</dt>
      <dd>"{@followed} of {review.changes.size}"</dd>
      <dd>{verdict_counts(review.changes)}</dd>
    </div>
    <div>
      <dt>"Lucky streaks chased"</dt>
      <dd>"{review.player_chases()} of {review.temptations.size}"</dd>
      <dd class="forecaster">"The forecaster chased {review.forecaster_chases()}"</dd>
      <dd>"Runs that only looked like a change"</dd>
    </div>
  </dl>
}
