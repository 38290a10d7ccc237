// One day of the game, in order: it's started or picked up, paused, played, ended and left.
import ./almanac/archive
import ./bests
import ./dealer { Dealer }
import ./link
import ./needle
import ./paused
import ./report/replay
import ./rules/ending { Ending }
import ./rules/entry { Entry }
import ./rules/paused_day { PausedDay }
import ./rules/review { Review }
import ./rules/round { Round }
import ./rules/storm { Rain, Seed, Storm }
import ./rules/units { Percent, Species }
import ./saved
import ./sound

// After the day ends, the last animals get this long to land.
const dusk_ms = 2500

pub type Phase = welcome | playing | paused | dusk | finished

// What there is to say about a day once it's over.
pub data Evening { review: Review, ending: Ending }

pub var phase = Phase.welcome
pub var rain = link.invitation?.rain else Rain.downpour
pub var seed: Seed = 0
pub var is_dealt = false  // Otherwise a link named the day's storm.
pub var round: Round? = none
pub var evening: Evening? = none
pub var ms_since_dusk = 0

// A day gets its id when it's first paused, and has the same one in any tab that picks it up.
pub var day_id: Text? = none

// From the moment that a day is over, it can't be paused or given up, and a dealt one has counted,
// unless another tab finished it first.
tested claim if @round is some(today) and today.is_over() {
  @phase is not (:playing | :paused)
    and @evening is some(evening)
    and if @is_dealt and evening.ending != :repeat {
      bests.best_in(@rain) is some(best) and best <= evening.review.errors.player
    }
}

pub fn choose(rain: Rain) { @rain = rain }

pub fn start() {
  linked = link.seed_in(@rain)
  if linked is not none { link.set_aside() }
  @seed = linked else Dealer.deal()
  @is_dealt = linked is none
  @day_id = none
  begin(Round(Storm(@rain, @seed)), 50.0)
}

pub fn pick_up(day: PausedDay) {
  // The day comes back paused, a day from a link is still one, and the page's link is set aside.
  claim @phase == :paused and link.invitation is none
  claim @rain == day.rain and @seed == day.seed and @is_dealt == day.is_dealt
  claim @round is some(today) and identical(today, day.round())

  @rain = day.rain
  @seed = day.seed
  @is_dealt = day.is_dealt
  @day_id = day.id
  begin(day.round(), day.needle)
  @phase = :paused
  link.set_aside()
}

fn begin(take round: Round, needle_position: F64) {
  @round = round
  @evening = none
  @ms_since_dusk = 0
  @phase = :playing
  needle.move_to(needle_position)
}

pub fn pause() {
  if @phase != :playing { return }
  @phase = :paused
  today = @round else panic("no day is being played")
  id = @day_id else "{Clock.now().ms()}-{@seed}"
  @day_id = id
  paused.keep(PausedDay {
    id,
    rain: @rain,
    seed: @seed,
    is_dealt: @is_dealt,
    elapsed_ms: today.elapsed_ms,
    needles: today.needles,
    needle: needle.position,
  })
}

pub fn resume() {
  if @phase == :paused { @phase = :playing }
}

pub fn play_frame(ms: Size) {
  if @phase == :dusk {
    if @ms_since_dusk >= dusk_ms { @phase = :finished }
    @ms_since_dusk += ms
    return
  }

  if edit @round is some(round) { play_step(edit round, ms, needle.percent) }
  if @round is some(round) and round.is_over() { end_day(Review(round)) }
}

fn play_step(edit round: Round, ms: Size, percent: Percent) {
  // There's a mew for each cat that's counted and a woof for each dog, and no other.
  claim sound.call(Species.cat).calls.size == round.cats - old round.cats
  claim sound.call(Species.dog).calls.size == round.dogs - old round.dogs

  (cats_before, dogs_before) = (round.cats, round.dogs)
  round.advance(ms, percent)
  if round.cats > cats_before { sound.call(:cat) }
  if round.dogs > dogs_before { sound.call(:dog) }
}

fn end_day(take review: Review) {
  is_repeat = @day_id is some(id) and paused.is_finished(id)
  if @day_id is some(id) { paused.finish(id) }
  ending: Ending = if not @is_dealt {
    :from_link
  } else if is_repeat {
    :repeat
  } else {
    count_day(review)
  }

  replay.rewind(review)
  @evening = Evening { review, ending }
  @phase = :dusk
}

fn count_day(review: Review) -> Ending {
  is_new_best = bests.is_beaten(@rain, review.errors.player)
  is_best_saved = bests.record(@rain, review.errors.player)
  entry = Entry { seed: @seed, needles: review.round.needles }
  if not archive.enter(@rain, entry) { return :counted(is_new_best, :day_not_saved) }
  check_disk(entry)
  :counted(is_new_best, if is_best_saved { none } else { :best_not_saved })
}

// The paper doesn't wait for the disk, so this may change its ending afterward.
action check_disk(entry: Entry) {
  restart if running

  if await saved.reaches_disk(entry.write()) { return }
  if edit @evening is some(evening) and evening.ending is :counted(is_new_best, none) {
    evening.ending = :counted(is_new_best, :disk_not_written)
  }
}

// Goes back to the welcome, from a pause or from the paper.
pub fn leave() {
  @round = none
  @evening = none
  @ms_since_dusk = 0
  @phase = :welcome
}
