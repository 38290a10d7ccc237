# Reviews

## 2027-01-08, at 952c734

I built the page and drove it in headless Chromium, with a mouse, keys and emulated touch. I had no real phone.

- I played 30 dealt days, ten in each rain, with random needles. Each was paused, reloaded and picked up three times, some at 7:59 pm. Every trace, forecast, verdict, error and count of streaks and chases matched a model that I wrote in another language, as did the almanac's rows. A whole cloudburst had one mew or woof for each animal.
- I tried 14 damaged or extreme kept days, 7 odd links, full and blocked storage, leaving and coming Back, a frozen tab, two tabs with the same day, double taps, and the offer at 20 screen sizes.
- I closed or killed the browser soon after a pause, a give-up and a paper. A pause outlasted a kill 0.2 s later.

### Bug: a finished day is lost if the browser is killed soon afterward

**Input.** With nothing saved, start a dealt downpour, in real time. Pause after 60 s, carry on 6 s later, and play to the paper. Wait 30 s, kill the whole browser with SIGKILL, and open the page again with the same profile.

**The right answer.** The almanac has the day as day 1, and the welcome shows its error as the best. README.md says that a dealt day is entered, and counts toward the best, "from the moment that it's over". The ticket is about a phone that drops the page, and the same day would have outlasted the kill while it was paused.

**What it did.** The almanac has 0 days, there's no best, and there's no offer to pick the day up. Nothing of the day is left, and the paper gave no warning.

| The day | After its paper appeared | Result |
|-|-|-|
| Paused as above | Killed 10 or 30 s later | Lost, 3 times out of 3 |
| Paused as above | Switched to another tab, and killed 20 s later | Lost |
| Paused at 60 s, reloaded and picked up | Killed 1, 10 or 30 s later | Lost, 3 times out of 3 |
| Never paused | Killed 1 s later | Lost, 2 times out of 2 |
| Never paused | Killed 10 s later | Kept |
| Paused as above | Killed 60 s later, or closed normally at once | Kept |

### For the owner to decide

I saw each of these. README.md's rules allow them, but they could hurt a player.

1. **One press drops a kept day for good, without asking.** "Start the day" does, and it has the focus on the welcome. So does "Another day" on a paper that was left open in another tab, where no offer is shown. And on a 375 × 553 screen, "Give up this day" appears just where "Pick up your day" was, so two taps half a second apart give the day up. A quicker double tap is harmless. Should dropping a day ask first?
2. **An old tab can drop a later pause.** Pause at 10:00 am, pick the day up in a second tab, and close that at 6:00 pm. "Give up this day" in the first tab, which still shows 10:00 am, removes the 6:00 pm day too.
3. **A day that's paused on screen may not be kept.** Pause at 6:00 pm, and then start a friend's link in another tab. The first tab still shows its pause, but once it's reloaded the day is gone, even if the link's day is over by then.
4. **A pause that can't be saved gives no notice.** Pause at 10:00 am, let storage fill up, pause at 6:00 pm and reload. The offer is for 10:00 am.
5. **A dealt storm can be rehearsed.** Pause at 8:00 am, pick the day up in a second tab, watch it until 7:59 pm and give it up. The first tab then plays the same storm, which sets a best and is entered. A storm from a link is barred from both, even the first time.
6. **Two tabs that finish the same day at the same instant both act as if it counted.** In four scripted tries, neither paper had the notice, and the almanac had one entry. Twice the best was the worse of the two errors, such as 25.7 and not 24.3. A person is unlikely to manage this.

## 2027-01-08, a second review, at 5047dec

The first review was mostly of paused days, so I looked at the almanac, the paper, the controls and the canvases. I drove the built page in headless Chromium, mostly stepping its frames by script. I had no real phone, and couldn't try moving to another window while the page stays in sight.

- I played 34 dealt days in each rain, with random needles. After each, the numbering, the latest 30, the habits, the trend and "New best" were right, and Back found the paper unchanged. All 90 old papers had that evening's figures and verdicts. A full almanac opened in under a second with the processor slowed six times.
- I ran the rules on 1,500 dealt storms. A player 0.3 s behind the truth was never late and chased nothing, and one 1 s behind the forecaster was never late. The forecaster always beat an untouched needle.
- One storm got the same tallies and errors at 144, 30, 10 and 1.4 frames a second, and with the frame clock of a tab that's been open for 50 days.
- I tried the replay buttons at 14 screen sizes, dragging the slider through a pause, clearing and cancelling, damaged bests, and a best that was set while a tab was in the Back cache. About 5,000 random clicks, taps, keys, resizes and reloads raised no error.

### Bug: the charts and the replay stay blank after the browser resets its graphics

It's a small one. No data is lost.

**Input.** Open a paper, or an almanac with some days, in a browser that draws canvases on the GPU. Have its GPU process restart, as can happen when a driver resets or a phone is short of memory. I started Chromium with `--enable-gpu --use-angle=swiftshader --enable-unsafe-swiftshader --ignore-gpu-blocklist --enable-gpu-rasterization`, and sent it DevTools' `Browser.crashGpuProcess`.

**The right answer.** The pictures come back, since the browser restores each canvas half a second later. SPEC.md has the player's trace laid over the truth and the forecast, and the window of a running day does come back.

**What it did.** Each was left wholly blank, with its key under it and no message.

| On show | Result |
|-|-|
| Tonight's paper | The chart and the replay were blank 6 s later. Pointing at the chart drew it again. |
| An old paper, in a tab that was hidden at the time | Both were blank 10 s after I came back to the tab. |
| The almanac | The chart of gaps was blank 20 s later, and after a tap and a scroll. Switching to another rain and back drew it again. |

### For the owner to decide

I saw each of these.

1. **Share's message covers the next day's controls on a phone.** At 375 × 667, press Share and then "Another day". The message hides the slider, the tallies and the clock for the day's first 4 s or so. If the browser wouldn't copy the link, it stays until it's closed: it was still there 30 s in, and a tap where the slider is did nothing. Dragging on the window is the way round it. Should starting a day close the message?
2. **A second touch takes the needle.** Hold it at 74% with one finger, and brush the window's left edge with another. It jumps to 0%, and stays there once that finger is lifted, though the first is still down. Should only the first finger count?
3. **The browser's own Back leaves the game from the almanac.** The almanac looks like another page, so a phone's Back gesture is a natural way out of it. Should that return to the paper or the welcome?
4. **A change can be Missed when the forecaster only flickered.** Play `/?rain=cloudburst&storm=1000428` idle. The change from 60% to 80% at 1:00 pm is Missed, though the forecaster was on the new side for just 1.4 s of that 10 s spell. That's README.md's rule, and it's rare: in 6 of an untouched needle's 3,644 misses, the forecaster was over for less than a quarter of the spell.
5. **Two different days that end at the same instant can lose a best, even in another rain.** This goes further than item 6 above. With a downpour ending in one window and a drizzle in another, no drizzle best was saved, in three scripted tries out of three. With two downpours, the worse error was the best in two tries of three. Both days were always entered, and each old paper was the right one even when they shared a number. A person is unlikely to manage this.
