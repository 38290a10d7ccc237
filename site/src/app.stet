import icons { Icon }
import notices
import widgets/dialog
import widgets/shortcuts
import widgets/toasts
import widgets/tooltips
import ./almanac/almanac
import ./almanac/almanac_view { Almanac }
import ./almanac/archive
import ./bests
import ./dealer { Dealer, RandomDealer }
import ./frames { each_frame }
import ./game
import ./needle
import ./paused
import ./questions
import ./report/report { Report }
import ./rules/entry { Entry }
import ./rules/paused_day { PausedDay }
import ./rules/review { Review }
import ./rules/round { Round }
import ./rules/storm { Storm }
import ./saved
import ./sound
import ./stage { Stage }

// A change comes without warning. Nothing reads the true mix but the review, which needs a finished
// day, and the report, which needs a review.
claim never uses Storm.spells except [Review.new, Report]

// Nothing else moves the day on or makes an animal's sound, so `play_step`'s claims cover them all.
// A saved day is played over in a round of its own, and only for the almanac or to pick it up.
claim never uses Round.advance except [game.play_step, Entry.review, PausedDay.round]
claim never uses PausedDay.round except [game.pick_up]
claim never uses Entry.review except [archive.days_in, almanac.open_paper]
claim never uses sound.call except [game.play_step]

// A day counts only as it ends, only if it was dealt, and not if another tab has finished it.
claim before game.count_day(_) { game.is_dealt }

claim before game.count_day(_) {
  if game.day_id is some(id) { paused.is_finished(id) returned false }
}

claim never uses game.count_day except [game.end_day]

// Nothing else changes a best or enters a day, so a storm from a link does neither. A day is
// entered under its own rain and storm.
claim never uses bests.record except [game.count_day]
claim never uses archive.enter except [game.count_day]
claim never uses saved.reaches_disk except [game.count_day]
claim before archive.enter(rain, entry) { rain == game.rain and entry.seed == game.seed }

// Every write goes through saved.stet.
claim never uses Storage.set except [
  saved.write,
  saved.remove_day,
  saved.change_bests,
  saved.reaches_disk,
]

// Each of these saves text only in `:unsent`, the one area that outlasts a killed browser, and has
// a claim that says so. A proof can't see a slot's area, so for the bests that's only tested.
claim never uses Storage.set except [
  bests.record,
  archive.enter,
  archive.clear,
  paused.keep,
  paused.drop,
  paused.finish,
  saved.reaches_disk,
]

// Looking at the almanac or an old paper changes nothing. Apart from a day's end and the paused
// day, all that's ever written is a clearing that the player has said yes to.
claim before archive.clear(_) { dialog.confirm returned true }

// What's kept is the game's day as it stands, and a day from a link is kept as one.
claim before paused.keep(day) {
  day.rain == game.rain
    and day.seed == game.seed
    and day.is_dealt == game.is_dealt
    and day.needle == needle.position
    and game.round is some(today)
    and day.elapsed_ms == today.elapsed_ms
    and day.needles == today.needles
}

// Only a pause keeps a day. It goes only when it's over, or after a yes.
claim never uses paused.keep except [game.pause]
claim never uses paused.finish except [game.end_day]
claim never uses paused.drop except [questions.ask_to_start, questions.ask_to_give_up]
claim before paused.drop(_) { dialog.confirm returned true }
claim never uses game.start except [questions.ask_to_start]

with Dealer = RandomDealer {}

type Shortcut = pause | sound

const commands = [
  shortcuts.Command { id: Shortcut.pause, label: "Pause", keys: "p" },
  shortcuts.Command { id: Shortcut.sound, label: "Sound", keys: "s" },
]

var listener = shortcuts.Listener()

fn press(event: KeyEvent) {
  if game.phase is :welcome | :playing | :dusk and not almanac.is_open { needle.press(event) }
  if event.repeat { return }
  shortcut = @listener.press(event, commands) else return
  match shortcut {
    :pause => if game.phase == :paused { game.resume() } else { game.pause() }
    :sound => sound.toggle()
  }
}

// The day moves only when a frame is drawn, so no animal goes by unseen.
task run_clock {
  run while game.phase is :playing | :dusk

  await each_frame(frame => game.play_frame(frame.whole_ms()))
}

task pause_when_hidden {
  loop {
    await Window.wait_for(["visibilitychange"])
    if not Window.is_visible() { game.pause() }
  }
}

// A message would cover a day's controls. A toast can only be closed by its button.
task close_messages {
  run while game.phase is :playing | :paused

  report.copy_link.stop()
  for notice in notices.all { notice.choose(:dismiss) }
  for index in reverse 0..Window.find(".toast button", "").size {
    Window.click_match(".toast button", index)
  }
}

view Page() {
  <div class="room dark" on.keydown={press(event)} on.keyup={needle.release(event)}>
    <header>
      <h1>"Turning to Dogs " <em>"by Evening"</em></h1>
      if game.phase is :playing | :paused {
        <button
          class="ghost icon"
          aria-label="Pause"
          data-tip="Pause"
          data-tip-keys="P"
          on.click={game.pause()}
        >
          <Icon name={icons.pause}/>
        </button>
      }
      <button
        class="ghost icon"
        aria-label="Sound"
        aria-pressed={sound.is_on}
        data-tip="Sound"
        data-tip-keys="S"
        on.click={sound.toggle()}
      >
        <Icon name={if sound.is_on { icons.volume_2 } else { icons.volume_x }}/>
      </button>
    </header>
    if almanac.is_open {
      <Almanac/>
    } else if game.phase == :finished and game.evening is some(evening) {
      <Report
        review={evening.review}
        rain={game.rain}
        seed={game.seed}
        edition={:tonight(evening.ending)}
      />
    } else {
      <Stage/>
    }
    if game.phase == :paused { <Paused/> }
    <div class="paper light" style.display="contents"><dialog.ConfirmDialog/></div>
    <toasts.ToastList/>
    <tooltips.Tooltips/>
  </div>
}

view Paused() {
  <dialog.Dialog
    class="paper light"
    aria-label="Paused"
    on.close={game.resume()}
    on.keydown={press(event)}
    on.keyup={needle.release(event)}
  >
    <h2>"Rain stopped play"</h2>
    <p>"The animals will wait where they are."</p>
    <footer>
      <button on.click={questions.ask_to_give_up()}>"Give up this day"</button>
      <button class="primary" autofocus on.click={game.resume()}>"Carry on"</button>
    </footer>
  </dialog.Dialog>
}
