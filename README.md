# Whose Road Is Plowed First

This is a page for arguing about snow. You say how much traffic, school buses, homes and steep hills
matter. It plays out a storm in made-up Tamarack County, and shows which of the seven villages wait
longer for your choice.

- A **stretch** is a piece of road between two junctions, such as Main Street #2. The county has 141,
  and one pass of a plow clears one.
- A **policy** is four weights, each from 0 to 10. They decide how many *points* each stretch is
  worth, and a plow that comes free *claims* the stretch that earns it the most points a minute.
- A home's **wait** lasts until its own stretch is cleared. You can choose instead that it lasts
  until there's a *way out*, over cleared roads to the hospital's door. A village's wait is the
  average over its homes.

## Starting it

The page is written in Stet, and has no server. This serves it on port 8080, and needs Node 22.15 or
later.

    stet run --watch

It opens on the policy Even-handed, with 3 plows, 4 tons of salt in a load, and Camp Road #1 closed.
To see what putting homes first would change:

1. Press **Homes first**, under the sliders.
2. In *Who waits?*, set **Compared with** to Even-handed.

*Who waits?* now says "4 villages wait longer. Crow Hollow loses the most, at 2h 03m." It shows the
last two columns below, and *Compare policies*, under the map, has both policies' waits.

| Village | Even-handed | Homes first | Change |
|-|-|-|-|
| Millbrook | 2h 34m | 1h 38m | −56m |
| Tollgate | 59m | 1h 34m | +35m |
| Fox Run | 2h 16m | 56m | −1h 20m |
| Highledge | 2h 10m | 3h 31m | +1h 21m |
| Barley Flats | 1h 14m | 1h 22m | +8m |
| Loon Lake | 3h 44m | 1h 00m | −2h 44m |
| Crow Hollow | 51m | 2h 54m | +2h 03m |

The county's average falls from 2h 12m to 1h 21m. From here, move the sliders, or press *Watch the
plows* to replay the shift. Click a road to open its *card*, which says when it's cleared and why.
There you can close the road, or *rush* it to send a plow for a caller.

## The rules

### Rules that must always hold

1. **Plows never jump.** Each starts at the salt yard. Each move begins where and when the last one
   ended, follows an open stretch, and takes that stretch's time.
2. **Plows never spread more salt than they carry.** They get more only at the yard, and never more
   than fits.
3. **Every stretch is credited as cleared once, or listed as unreachable.** Each credit is for a pass
   that a plow made. A stretch is only listed if it's closed, or no open roads join it to the yard.
4. **Hospital access roads are claimed before any others,** whatever the weights and the rushes say,
   apart from those that are unreachable.
5. **A rush changes no claim made before its minute.** If you add, move or cancel rushes, each claim
   before the earliest minute involved keeps its place in the order, its plow, its stretch and its
   times.
6. **The choice of wait changes no plan.**
7. **Each home counts once, in its own village's wait,** as served or as cut off.
8. **Every policy faces the same conditions,** in every report and in *Find fairest*. The conditions
   are the fleet, the closures, the rushes and the choice of wait, and they aren't part of a policy.
9. **Saving or deleting a policy leaves the others as they were,** in their order.

### How plows choose

- **Points.** Each notch of a weight shares out 10,000 points over the county, less up to 67 that are
  lost in rounding each stretch's share down. So Tower Road gets nothing for its traffic. Only the
  balance of the weights matters.
- **Turns.** The plow that comes free first chooses first, and a tie goes to the lowest-numbered. A
  plow does nothing but its jobs, one straight after another. It never drops one or waits for a call,
  and it doesn't stop while a stretch that it can reach is unclaimed.
- **The choice.** Hospital access comes first, by rule 4. Within that and then within the rest,
  rushes that are due come first. Then points a minute decide, counting the quickest drive there, any
  trip for salt and the plowing. A tie goes to the quicker job, and then to the first in the table of
  roads, so worthless roads are still cleared.
- **Driving.** A plow may drive over uncleared roads with its blade up, at full speed, and gets no
  credit for it. Every "quickest drive" here is with the blade up.
- **Salt.** A plow goes for salt only when it hasn't enough for the stretch that it has chosen. The
  smallest load is enough for any one stretch, and the yard has no queue.

### Hospital access

- The seven stretches of Main Street, Route 9 East and Hospital Drive are always hospital access.
- So is every stretch on the quickest drive over open roads to the hospital's door, from the west end
  of Main Street and from the east end of Route 9 East. Where drives tie, all of them count. Those
  beyond the seven are the *detour*, which depends on the closures alone. They rank equally with the
  seven, and are marked in the same way.
- Being claimed first isn't being finished first. Once the last of them is claimed, a free plow goes
  on to other roads, and may finish one sooner.
- *Hospital access clear* is when the last of them that a plow can reach is cleared. If just one end
  has no open drive to the door, that's said beside the time. It's "blocked" only when neither end
  has one, or no plow can reach the door.

### Rushes

- *Rush this stretch* takes the minute of the call, which starts at 0 and is a whole number from 0 to
  1,440. Anything else is refused with a message, and changes nothing. The card can also change the
  minute or cancel the rush, and *Cancel all rushes* is under the map.
- A rush is *due* from the first second of its minute, however few points its stretch has. The card
  gives the rush as the reason just when it was due as the stretch was claimed.
- A rush changes nothing if its stretch is claimed before then, or is unreachable. It's still kept,
  in case roads reopen, and every rush is marked on the map and beside its name in the tables.
- A rush can make its own stretch wait longer. So where the card gives the rush as the reason, it
  also gives the clearing and way-out times that canceling just that rush would, under either wait.
  For each that shows a later minute with the rush, it gives the difference between the two minutes.
  If there's never a way out, it gives just the clearing time.

### Waits and ways out

- A stretch has a way out from the first moment when it's cleared and cleared stretches join either
  of its ends to the hospital's door. Only finished stretches count, and those finished in the same
  second count one by one, in plowing order.
- *Wait until* starts on "Own road is cleared". *Who waits?*, "Average home waits", *Compare
  policies*, *Who pays for what*, both colorings of the map and *Find fairest* follow it, and each
  says which wait it shows. The other three totals, *Plowing order* and *Hold-ups* don't follow it.
- Homes whose wait never ends are *cut off*. They're left out of the average, and counted beside it
  or above its report. They're also left out of a village's "last home", which is when its longest
  wait ends. An average is rounded to the nearest minute, and a moment in the shift is rounded up.
- If no plow can reach the door, then under "There's a way out" every home is cut off. The page gives
  that as the reason, even if the yard is shut in too.
- A stretch is *held up* if its way out shows a later minute than its clearing, and the difference is
  its extra wait. Its *hold-up* is the stretch whose clearing gave it the way out. *Hold-ups* lists
  each hold-up, with the homes that it holds up and their longest extra wait. Most homes come first,
  and ties go in plowing order.
- Under either wait, a cleared stretch's card says when it has a way out, or that it never does, and
  names any hold-up. The map traces the quickest drive to the door, from whichever end is quicker,
  over just the roads cleared when the stretch gets its way out. A stretch that ends at the door has
  no drive to trace.

### Comparing and saving policies

- *Compare policies* ranks the ready-made and saved policies by each village's wait. *Who pays for
  what* shows the winners and losers of each weight by itself.
- The map colors each road by when its wait ends, or by how that differs from the policy that you
  compare with. The weights and the rushes don't change the times that the colors stand for, so that
  maps can be compared. Under "There's a way out", a road that's cleared but has no way out, at that
  moment of a replay or ever, is striped.
- *Find fairest* tries all 14,641 settings of the weights. The longest wait of any village decides,
  and then the county's average, both in whole minutes. If nothing is fairer, the sliders stay.
  Otherwise a tie goes to the lowest Traffic, then School buses, Homes and Steep hills.
- Changing the weights or any of the conditions calls off that search. It does go on if a slider or a
  closure is put back before it next looks, which is about ten times a second.
- A policy's name has up to 40 characters, and can't be blank, repeat another's or be "On the
  sliders". Capitals, extra spaces and invisible characters don't make it a new name.
- A deletion can be undone. While the policy that you compare with is deleted, Traffic first stands
  in for it.
- Saved policies stay in this browser, but the weights and the conditions start over at a reload. If
  the browser won't store a save or a deletion, the page says so and leaves the list as it was.

### The keyboard, the screen and paper

- From the keyboard, you open a card by its stretch's name in *Plowing order*, *Unreachable* or
  *Hold-ups*. Closing it returns the focus to that name, or to the open report's tab if the name has
  gone. Going on from one card to its hold-up's doesn't change where the focus returns.
- Escape closes one thing at a time. A tooltip that's showing goes first. Next is a table's open
  filter or *Columns*, which leaves the focus on its button, and last is the card.
- You can zoom with the buttons under the map, by pinching or double-clicking, or with +, − and 0.
- At any width from 320 pixels, no control lies over the map, so every stretch can be pressed without
  zooming. The seven reports' tabs take as many rows as they need, so all are in sight.
- The page prints with the browser's usual settings. The map keeps its dark ground, and the legend
  and the charts keep their colors. An open card prints in place of *Who waits?*, as on the screen.

### Limits

- Stet's pages are experimental, and this one has only been tried in Chromium.
- High-contrast themes aren't supported, and the map may be unreadable in one.
- Upright Letter paper cuts off the County column of *Compare policies*. It fits sideways.
- *Find fairest* runs in a worker, and takes 5 to 10 seconds for either wait. If the worker can't be
  loaded, it runs between the page's frames and takes twice as long.
- A browser that's killed can lose its last minute of saves. If two tabs save in the same few
  milliseconds, one may lose.
- If one stored policy is damaged, the page says that none could be read, and the next save starts a
  new list. The old text is kept under "policies.unread", which the page never shows.
- A network has at most 10,000 junctions and 10,000 stretches. A stretch takes at most a day to drive
  or plow, and is worth at most a billion points. The types refuse more, and the county is checked
  against them as the page is built.

## What's proved

These are proved of the planner, for any fleet, any rushes and any network within the limits.

- Rules 1 to 5 hold, and so do **Turns** and **The choice**.
- A job takes exactly the time that was counted for it, includes a reload just when the plow is short
  of salt, and is recorded as rushed just when its rush was due.
- Planning always ends, and never panics. That includes finding the drives and the ways out, and it
  holds of the county with any closures, rushes and weights.

These are proved of the county's figures, for any conditions and weights.

- Rules 6 and 7 hold, and the villages' homes add up to the county's.
- Closing roads closes just those, and changes no stretch's ends, times or salt.
- Every stretch that the rules call hospital access counts as that, and those that count go first.
- By the time that's given for hospital access, all of it that a plow can reach is cleared, and
  cleared roads join the door to each end that has an open drive to it. It's "blocked" if no plow can
  reach the door.
- The clearing times, the end of the shift and the trips for salt are the plan's.
- A way-out time is exact to the second, and is missing just when there's never a way out.
- A drive to trace is found just when there's a way-out time. It's unbroken, and is the quickest that
  the rules allow. From a stretch that ends at the door, it's empty.
- A stretch's times without its rush are those of the storm in which just that rush is canceled.
- Each home's wait is the chosen one. An average is within half a minute of the exact one, and the
  longest wait is the longest of any village.
- A change in *Who waits?* or *Who pays for what* compares a village with itself.
- When a search finishes, no setting has a better score than its answer, and ties go as described.

Rule 9 is proved of the list of policies in memory. So is that a name is refused just when it's too
long, or looks blank or like another.

No proof is about the page's state or views, so none says that a slider or a figure is wired to the
right value. None is about time or memory either. The proofs take the county's lengths, times, salt
and points as they're given, and likewise which junctions are the door and the two ends.

Outside planning, indexes and sums are checked as they run, such as those that add up a wait. So is
the rule that an outcome's atlas has as many stretches as the county, wherever the compiler can't
see it. A check that failed would panic, and not give a wrong figure.

## What's only tested

No other rule is proved. A slow **model** (rules/model.tests) checks whole plans on generated
networks, with generated rushes, 1 to 8 plows and 1 to 10 tons. A **reference**
(county/reference.tests) works out the county again from the table of roads, and plays it out with
the model. It's compared for all 80 fleets, with each one stretch closed, and for generated closures,
rushes, weights and fleets. It reads the rules as the page does, so it would catch a slip but not a
misreading.

- **The reference checks** the times, salt and points, that no other stretch is hospital access, and
  just when the hospital is "blocked". It also checks "last home", the rounding of times, when every
  home is cut off, the hold-ups and their order, and the main figures that the page shows.
- **Generated inputs check** that there's no detour while the seven are open, and that a late or
  unreachable rush changes nothing. They also check which cards give the times without a rush and
  what they call later, where the focus goes, and what's stored through Undo, two tabs and refusals.
- **Tests with written-out answers check** rule 8, the example above, the typed minute, how a name
  looks, Escape, the differences in *Compare policies* and on the map, and which two storms *Who pays
  for what* compares.
- ***Find fairest*** has tests of how it scores a setting, its progress, calling it off and moving the
  sliders. The reference tries all the settings too, for own roads.
- **The layout** is tested by pressing the middles of all 141 stretches at two widths. From 320 to
  1,920 pixels, the map is checked every 8 and the tabs every 16. Touch screens are emulated.
- **Printing** is tested by test/paper.mjs, which prints each report to a PDF without background
  graphics, and checks its colors and their contrast.

Searching without a worker, and where printed sheets break, have only been tried by hand.

## The code and its checks

| In site/src | What it holds |
|-|-|
| rules/ | The planner (`dispatch`), with the network, the quickest drives, a plow's choice and the ways out |
| county/ | Tamarack County's roads and hospital, the weights, the policies and what they come to |
| drawing/ | Curves, scenery, bands of color and wording, as plain functions |
| state/ | The page's vars |
| views/ | What's drawn, with its styles and page tests |

Start at county/outcome.stet, where `Outcome(conditions, weights)` plays out one storm.
state/desk.stet builds the `Conditions` that every policy is given. Most claims are beside their
code, and a file whose name ends in `_proofs` holds nothing that runs. The page tests share
views/acting.tests, which clicks and types, and views/reading.tests, which reads the page back.

The model, the reference, the arithmetic and wording in views/figures.tests, and the spec functions
look like copies of the code because they check it. Keep them apart from it.

    stet prove           # proves the claims
    stet test            # runs the tests, some of which need Chromium
    stet test --scripts  # also prints the built page, and reads the PDF
    stet release         # writes the site to site/dist

A change has to pass `stet prove --thorough` and `stet test --thorough --scripts`.

If the roads change, the reference gives the tests' figures again. The first of these prints the main
ones as the page words them, and the second lists every job, which the rest come from.

    stet eval -v site/src/views/figures.tests 'figures(Setting { weights: [2, 9, 4, 7], plows: 5 })'
    stet eval -v site/src/county/reference.tests 'survey(["Camp Road #1"]).storm([5, 5, 5, 5]).order'

The page uses Stet's look, data_table, zoomable, tabs, toasts, tooltips and icons. Of the parts that
might have fitted, it leaves dialog (a deletion has Undo instead), combobox and menus (the table's
search, a plain select and two radio buttons are enough), shortcuts (there's only Escape), sortable
(policies are ranked by their columns) and panes (the map keeps its shape, and the page scrolls).
Stet has no part for charts here, so those are drawn by hand.
