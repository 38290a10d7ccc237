// The state of the game, from the welcome to the evening's report.
import router
import widgets/dialog
import ./almanac/archive
import ./bests
import ./dealer { Dealer }
import ./frames { each_frame }
import ./invitation { Invitation }
import ./needle
import ./paused
import ./report/replay
import ./rules/ending { Ending }
import ./rules/entry { Entry }
import ./rules/paused_day { PausedDay }
import ./rules/review { Review }
import ./rules/round { Round }
import ./rules/storm { Rain, Seed, Storm }
import ./rules/units { Percent, Species }
import ./saved
import ./sound
import ./wording { paused_at }

// After the day ends, the last animals get this long to land.
const dusk_ms = 2500

pub type Phase = welcome | playing | paused | dusk | finished

// What there is to say about a day once it's over.
pub data Evening { review: Review, ending: Ending }

// The storm that the page's link names, until it has been played or a day is picked up.
var invitation = Invitation.read(router.query("rain"), router.query("storm"))

pub var phase = Phase.welcome
pub var rain = @invitation?.rain else Rain.downpour
pub var seed: Seed = 0
pub var is_dealt = false  // Otherwise a link named the day's storm.
pub var round: Round? = none
pub var evening: Evening? = none
pub var ms_since_dusk = 0

// A day gets its id when it's first paused, and has the same one in any tab that picks it up.
pub var day_id: Text? = none

// A pause gives the focus back to where it was, but the button that picked a day up has gone.
var is_focus_lost = false

// From the moment that a day is over, it can't be paused or given up, and a dealt one has counted,
// unless another tab finished it first.
tested claim if @round is some(today) and today.is_over() {
  @phase is not (:playing | :paused)
    and @evening is some(evening)
    and if @is_dealt and evening.ending != :repeat {
      bests.best_in(@rain) is some(best) and best <= evening.review.errors.player
    }
}

// No day runs while a question is open.
tested claim if ask_to_start.running or ask_to_give_up.running { @phase != :playing }

pub live invited_seed: Seed? = if @invitation?.rain == @rain { @invitation?.seed } else { none }

pub fn choose(rain: Rain) { @rain = rain }

// `going` is the kept day that a yes would drop, if there is one.
fn is_sure(question: Str, going: read PausedDay?, accept: Str) -> Bool {
  needle.let_go()  // A key that's let go while the question is open is never reported.
  name = if going is some(day) { "{paused_at(day)}," } else { "This day" }
  await dialog.confirm(
    question,
    detail: "{name} will be gone for good.",
    accept: accept,
    decline: "Keep it",
    is_destructive: true,
  )
}

pub action ask_to_start() {
  skip if running

  if paused.day() is some(day) {
    if not await is_sure("Start a new day?", day, "Start anyway") { return }

    paused.drop(day)
  }

  start()
}

fn start() {
  @is_dealt = @invited_seed is none
  @seed = @invited_seed else Dealer.deal()
  if not @is_dealt { @invitation = none }
  @day_id = none
  begin(Round(Storm(@rain, @seed)), 50.0)
  Window.focus("needle")
}

pub fn pick_up(day: PausedDay) {
  // The day comes back paused, a day from a link is still one, and the page's link is set aside.
  claim @phase == :paused and @invitation is none
  claim @rain == day.rain and @seed == day.seed and @is_dealt == day.is_dealt
  claim @round is some(today) and identical(today, day.round())

  @invitation = none
  @rain = day.rain
  @seed = day.seed
  @is_dealt = day.is_dealt
  @day_id = day.id
  begin(day.round(), day.needle)
  @phase = :paused
  @is_focus_lost = true
}

fn begin(take round: Round, needle_position: F64) {
  @round = round
  @evening = none
  @ms_since_dusk = 0
  @phase = :playing
  @is_focus_lost = false
  needle.move_to(needle_position)
}

pub fn pause() {
  if @phase != :playing { return }
  @phase = :paused
  today = @round else panic("no day is being played")
  id = @day_id else "{Clock.now().ms()}-{@seed}"
  @day_id = id
  paused.keep(PausedDay {
    id,
    rain: @rain,
    seed: @seed,
    is_dealt: @is_dealt,
    elapsed_ms: today.elapsed_ms,
    needles: today.needles,
    needle: needle.position,
  })
}

pub fn resume() {
  if @phase != :paused { return }
  @phase = :playing
  if @is_focus_lost { Window.focus("needle") }
  @is_focus_lost = false
}

// Another tab may have paused a different day since, and that one stays.
pub action ask_to_give_up() {
  skip if running

  found = paused.day()
  going = if found?.id == @day_id { found } else { none }
  if not await is_sure("Give up this day?", going, "Give it up") { return }
  if going is some(day) { paused.drop(day) }
  leave()
}

pub fn leave() {
  @round = none
  @evening = none
  @ms_since_dusk = 0
  @phase = :welcome
}

fn play_frame(ms: Size) {
  if @phase == :dusk {
    if @ms_since_dusk >= dusk_ms { @phase = :finished }
    @ms_since_dusk += ms
    return
  }

  if edit @round is some(round) { play_step(edit round, ms, needle.percent) }
  if @round is some(round) and round.is_over() { end_day(Review(round)) }
}

fn play_step(edit round: Round, ms: Size, percent: Percent) {
  // There's a mew for each cat that's counted and a woof for each dog, and no other.
  claim sound.call(Species.cat).calls.size == round.cats - old round.cats
  claim sound.call(Species.dog).calls.size == round.dogs - old round.dogs

  (cats_before, dogs_before) = (round.cats, round.dogs)
  round.advance(ms, percent)
  if round.cats > cats_before { sound.call(:cat) }
  if round.dogs > dogs_before { sound.call(:dog) }
}

fn end_day(take review: Review) {
  is_repeat = @day_id is some(id) and paused.is_finished(id)
  if @day_id is some(id) { paused.finish(id) }
  ending: Ending = if not @is_dealt {
    :from_link
  } else if is_repeat {
    :repeat
  } else {
    count_day(review)
  }

  replay.rewind(review)
  @evening = Evening { review, ending }
  @phase = :dusk
}

fn count_day(review: Review) -> Ending {
  is_new_best = bests.is_beaten(@rain, review.errors.player)
  is_best_saved = bests.record(@rain, review.errors.player)
  entry = Entry { seed: @seed, needles: review.round.needles }
  if not archive.enter(@rain, entry) { return :counted(is_new_best, :day_not_saved) }
  check_disk(entry)
  :counted(is_new_best, if is_best_saved { none } else { :best_not_saved })
}

// The paper doesn't wait for the disk, so this may change its ending afterward.
action check_disk(entry: Entry) {
  restart if running

  if await saved.reaches_disk(entry.write()) { return }
  if edit @evening is some(evening) and evening.ending is :counted(is_new_best, none) {
    evening.ending = :counted(is_new_best, :disk_not_written)
  }
}

// The day moves only when a frame is drawn, so no animal goes by unseen.
task run_clock {
  run while @phase is :playing | :dusk

  await each_frame(frame => play_frame(frame.whole_ms()))
}

task pause_when_hidden {
  loop {
    await Window.wait_for(["visibilitychange"])
    if not Window.is_visible() { pause() }
  }
}
