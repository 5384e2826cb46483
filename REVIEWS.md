# Reviews

## 2027-01-08, after rushes (ec2e479)

I found one small bug, on phones, and no wrong figure. All of this was on the built page in Chromium.

### What I tried

- **Figures.** I compared 150 random storms with a model of my own, under both waits, with up to all
  141 stretches closed or rushed. The waits, totals, *Compare policies*, *Who pays for what*, every
  row of *Plowing order* and *Hold-ups*, and a sample of cards all agreed. So did both colorings of
  the map, at six moments of one replay.
- **Rushes.** Odd minutes, pressing twice, changing and canceling, and the keyboard.
- ***Find fairest.*** Running it twice, changing each setting during it, with the door or a village
  cut off, and with no worker.
- **Saved policies.** Odd names, 300 policies, deleting and undoing (the baseline too), two tabs,
  stored text that's cut short, and a killed browser.
- **Phones,** emulated from 320 to 414 pixels wide: every report, and taps on the map.

### Bug: on a phone, tapping some roads by Loon Lake does nothing

- **Input:** open the page on a touch screen of 390 by 800 pixels. Without zooming, tap the middle of
  Camp Road #1, which has the red "closed" sign, or of Camp Road #2.
- **Right answer:** its card opens, as it does with a mouse on a wide screen. The roads are in plain
  sight, with nothing drawn over them. The page and README.md say to click a road, and the ticket says
  that rushing must work on a phone. Camp Road #1 is the one road that starts closed, and case 5 uses
  both.
- **What it did:** nothing. No card opens and the map doesn't zoom, though the same tap opens Kit
  Court and Tower Road. It's the same at 320, 360 and 414 pixels. At 320 and 360, North Shore Road #3
  doesn't answer either. The cards can still be opened from the tables.

### For the owner to decide

These follow the ticket or README.md, but could hurt a user.

1. **A rush can make the caller wait longer, and the card doesn't say so.** On the opening page, rush
   Summit Road #3 from minute 120. It's cleared after 2h 26m, where it was 2h 08m, since the first
   plow to come free takes it, though that job takes 25 minutes. Or rush Notch Road #2 from minute 0.
   It's cleared after 25m, but its way out goes from 2h 28m to 3h 37m. Should the card give the times
   without the rush too?
2. **A policy can be lost after the page says "Saved".** Killing the browser lost the two that I'd
   saved in its last seconds. When a script saved in two tabs at the same instant, one of the two was
   lost, in all ten tries. Is that acceptable?
3. **Damage to the stored list loses every policy.** With its last nine characters cut off, the page
   said that the policies couldn't be read, and the next save began a new list. The first policy was
   still whole under "policies.unread", but the page has no way to get it back. Should it?

### What's called proved

In a scratch copy I made four slips at once, and `stet prove` still passed all 215 claims. The
committed code has none of them, and tests cover each. README.md now calls these parts only tested.

- *Find fairest* ignored the rushes and the chosen wait (`score`).
- The hospital was "blocked" though both ends had a drive to it (`has_way_in`).
- A stretch was hospital access though it's on no quickest drive (`leads_to_the_door`).
- "Last home" left out roads with ten homes or fewer (`has_homes_in`).

The differences in *Compare policies* and on the map are worked out in the views, so README.md no
longer says that every change is proved.

## 2027-01-08, a second look (e62c8d4)

I looked where the review above didn't, on the built page in Chromium. I found one small bug, on
tablets and in narrow windows, and no wrong figure or lost policy. The phone bug above is still there.

### What I tried

- **Changing earlier entries.** I made 22 runs of 30 random steps: sliders, closures, rushes, waits,
  cards, colorings and reports. Each ended with the same text, map and charts as a fresh page that
  was given just the final settings.
- **Tables.** Sorting every column both ways, searching, filtering by a plow and then taking that plow
  away, and closing roads while on the last page.
- **The replay and *Plows and salt*.** At every minute of four fleets' shifts, the longest 26h 22m,
  each plow was on a road with its salt in range, and the clock's count agreed with the map. I also
  shortened and lengthened a paused shift, shut the yard in during a replay, and searched during one.
- **Saved policies.** Eight deletions all undone, a double click on Delete, storage that's full or
  cleared, a frozen tab, and coming Back after another tab's changes.
- **The map.** Clicking and dragging while zoomed in, windows from 500 to 1,440 pixels wide, emulated
  tablets and a phone on its side, dark mode, high contrast and printing.

### Bug: at some widths, the zoom buttons cover Camp Road and its "closed" sign

- **Input:** open the page on a touch screen of 768 by 1,024 pixels, or in a window 800 or 1,160 wide.
  Without zooming, tap or click the middle of Camp Road #1.
- **Right answer:** the road and its red sign are in sight, and its card opens, as at 1,024 or 1,440
  wide. The page says to click a road, and this is the one road that starts closed.
- **What it did:** "Zoom in" is drawn over the road and most of the sign, so the map zooms and no card
  opens. The road's middle is covered from about 740 to 850 pixels, and from 1,155 to 1,185. So is
  Camp Road #2's up to about 785, and North Shore Road #3's up to 755. The cards can still be opened
  from the tables. These are the same roads as in the phone bug, so try both after a fix.

### For the owner to decide

Nothing asks for these, but they could hinder a user.

1. **The map can't be read on paper.** Printed without background graphics, the legend has no colors,
   and six villages' names and the roads cleared "by 45m" are nearly white on white. The bars in *Who
   waits?* go too. It's the same in a light high-contrast theme. Should either be supported?
2. **On a tablet 768 pixels wide, four of the seven reports are out of sight.** The row of tabs ends
   neatly after *Plowing order*, and nothing shows that it goes on. Should it wrap?
