# Reviews

## 2027-01-08, after rushes (ec2e479)

I found one small bug, on phones, and no wrong figure. All of this was on the built page in Chromium.

### What I tried

- **Figures.** I compared 150 random storms with a model of my own, under both waits, with up to all
  141 stretches closed or rushed. The waits, totals, *Compare policies*, *Who pays for what*, every
  row of *Plowing order* and *Hold-ups*, and a sample of cards all agreed. So did both colorings of
  the map, at six moments of one replay.
- **Rushes.** Odd minutes, pressing twice, changing and canceling, and the keyboard.
- ***Find fairest.*** Running it twice, changing each setting during it, with the door or a village
  cut off, and with no worker.
- **Saved policies.** Odd names, 300 policies, deleting and undoing (the baseline too), two tabs,
  stored text that's cut short, and a killed browser.
- **Phones,** emulated from 320 to 414 pixels wide: every report, and taps on the map.

### Bug: on a phone, tapping some roads by Loon Lake does nothing

- **Input:** open the page on a touch screen of 390 by 800 pixels. Without zooming, tap the middle of
  Camp Road #1, which has the red "closed" sign, or of Camp Road #2.
- **Right answer:** its card opens, as it does with a mouse on a wide screen. The roads are in plain
  sight, with nothing drawn over them. The page and README.md say to click a road, and the ticket says
  that rushing must work on a phone. Camp Road #1 is the one road that starts closed, and case 5 uses
  both.
- **What it did:** nothing. No card opens and the map doesn't zoom, though the same tap opens Kit
  Court and Tower Road. It's the same at 320, 360 and 414 pixels. At 320 and 360, North Shore Road #3
  doesn't answer either. The cards can still be opened from the tables.

### For the owner to decide

These follow the ticket or README.md, but could hurt a user.

1. **A rush can make the caller wait longer, and the card doesn't say so.** On the opening page, rush
   Summit Road #3 from minute 120. It's cleared after 2h 26m, where it was 2h 08m, since the first
   plow to come free takes it, though that job takes 25 minutes. Or rush Notch Road #2 from minute 0.
   It's cleared after 25m, but its way out goes from 2h 28m to 3h 37m. Should the card give the times
   without the rush too?
2. **A policy can be lost after the page says "Saved".** Killing the browser lost the two that I'd
   saved in its last seconds. When a script saved in two tabs at the same instant, one of the two was
   lost, in all ten tries. Is that acceptable?
3. **Damage to the stored list loses every policy.** With its last nine characters cut off, the page
   said that the policies couldn't be read, and the next save began a new list. The first policy was
   still whole under "policies.unread", but the page has no way to get it back. Should it?

### What's called proved

In a scratch copy I made four slips at once, and `stet prove` still passed all 215 claims. The
committed code has none of them, and tests cover each. README.md now calls these parts only tested.

- *Find fairest* ignored the rushes and the chosen wait (`score`).
- The hospital was "blocked" though both ends had a drive to it (`has_way_in`).
- A stretch was hospital access though it's on no quickest drive (`leads_to_the_door`).
- "Last home" left out roads with ten homes or fewer (`has_homes_in`).

The differences in *Compare policies* and on the map are worked out in the views, so README.md no
longer says that every change is proved.
