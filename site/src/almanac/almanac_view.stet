// The almanac's page.
import icons { Icon }
import storage
import widgets/tabs
import ../report/masthead { Masthead }
import ../report/report { Report }
import ../rules/ledger { days_kept, key_prefix }
import ../rules/storm { Rain }
import ./almanac
import ./day_list { DayList }
import ./findings { Habits, Trend }
import ./gap_chart { GapChart }

pub view Almanac() {
  live _other_tabs = storage.watch(key_prefix, on.outside_change: almanac.refresh())

  if almanac.old_paper is some(paper) {
    <Report
      review={paper.review}
      rain={almanac.rain}
      seed={paper.seed}
      edition={:old_day(paper.number)}
    />
  } else {
    <Pages/>
  }
}

view Pages() {
  <main class="almanac paper light">
    <Masthead
      left="{almanac.rain.label}, {almanac.days.size.with_noun("day", "days")}"
      right="The latest {days_kept} are kept"
    />
    <header>
      <h2 id="almanac-title" tabindex="-1" autofocus>"Your almanac"</h2>
      <button on.click={almanac.close()}><Icon name={icons.arrow_left}/>"Back"</button>
    </header>
    <tabs.Tabs
      id="rains"
      aria-label="Kind of rain"
      items={Rain.all}
      selected={almanac.rain}
      on.select={almanac.turn_to(value)}
    >
      view label(rain) { {rain.label} }
    </tabs.Tabs>
    <tabs.Panel id="rains" class="pages">
      if almanac.days.is_empty() {
        <p class="empty">
          "No days yet. To earn an entry, play a day that the game deals in this rain, through to "
          "the evening. A storm from a link doesn’t count, and nor does a day that you give up."
        </p>
      }
      <div class="findings">
        <Habits days={almanac.days}/>
        <Trend days={almanac.days}/>
      </div>
      if not almanac.days.is_empty() {
        <GapChart days={almanac.days}/>
        <DayList days={almanac.days} on.choose={almanac.open_paper(value)}/>
      }
      if almanac.can_clear {
        <button class="clear" on.click={almanac.ask_to_clear()}>"Clear this almanac"</button>
      }
    </tabs.Panel>
  </main>
}
