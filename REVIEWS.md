# Reviews

## 2027-01-08, at 952c734

I built the page and drove it in headless Chromium, with a mouse, keys and emulated touch. I had no real phone.

- I played 30 dealt days, ten in each rain, with random needles. Each was paused, reloaded and picked up three times, some at 7:59 pm. Every trace, forecast, verdict, error and count of streaks and chases matched a model that I wrote in another language, as did the almanac's rows. A whole cloudburst had one mew or woof for each animal.
- I tried 14 damaged or extreme kept days, 7 odd links, full and blocked storage, leaving and coming Back, a frozen tab, two tabs with the same day, double taps, and the offer at 20 screen sizes.
- I closed or killed the browser soon after a pause, a give-up and a paper. A pause outlasted a kill 0.2 s later.

### Bug: a finished day is lost if the browser is killed soon afterward

**Input.** With nothing saved, start a dealt downpour, in real time. Pause after 60 s, carry on 6 s later, and play to the paper. Wait 30 s, kill the whole browser with SIGKILL, and open the page again with the same profile.

**The right answer.** The almanac has the day as day 1, and the welcome shows its error as the best. README.md says that a dealt day is entered, and counts toward the best, "from the moment that it's over". The ticket is about a phone that drops the page, and the same day would have outlasted the kill while it was paused.

**What it did.** The almanac has 0 days, there's no best, and there's no offer to pick the day up. Nothing of the day is left, and the paper gave no warning.

| The day | After its paper appeared | Result |
|-|-|-|
| Paused as above | Killed 10 or 30 s later | Lost, 3 times out of 3 |
| Paused as above | Switched to another tab, and killed 20 s later | Lost |
| Paused at 60 s, reloaded and picked up | Killed 1, 10 or 30 s later | Lost, 3 times out of 3 |
| Never paused | Killed 1 s later | Lost, 2 times out of 2 |
| Never paused | Killed 10 s later | Kept |
| Paused as above | Killed 60 s later, or closed normally at once | Kept |

### For the owner to decide

I saw each of these. README.md's rules allow them, but they could hurt a player.

1. **One press drops a kept day for good, without asking.** "Start the day" does, and it has the focus on the welcome. So does "Another day" on a paper that was left open in another tab, where no offer is shown. And on a 375 × 553 screen, "Give up this day" appears just where "Pick up your day" was, so two taps half a second apart give the day up. A quicker double tap is harmless. Should dropping a day ask first?
2. **An old tab can drop a later pause.** Pause at 10:00 am, pick the day up in a second tab, and close that at 6:00 pm. "Give up this day" in the first tab, which still shows 10:00 am, removes the 6:00 pm day too.
3. **A day that's paused on screen may not be kept.** Pause at 6:00 pm, and then start a friend's link in another tab. The first tab still shows its pause, but once it's reloaded the day is gone, even if the link's day is over by then.
4. **A pause that can't be saved gives no notice.** Pause at 10:00 am, let storage fill up, pause at 6:00 pm and reload. The offer is for 10:00 am.
5. **A dealt storm can be rehearsed.** Pause at 8:00 am, pick the day up in a second tab, watch it until 7:59 pm and give it up. The first tab then plays the same storm, which sets a best and is entered. A storm from a link is barred from both, even the first time.
6. **Two tabs that finish the same day at the same instant both act as if it counted.** In four scripted tries, neither paper had the notice, and the almanac had one entry. Twice the best was the worse of the two errors, such as 25.7 and not 24.3. A person is unlikely to manage this.
