# Whose Road Is Plowed First

A page for arguing about snow. Weight traffic, school buses, homes and steep hills, and it plays out
a storm over the 141 stretches of road in made-up Tamarack County, and shows which of its seven
villages wait longer for your choice.

    stet run --watch    # serves it on port 8080 (needs Node 22.15 or later)
    stet test           # some of the page tests need Chromium
    stet test --scripts # also prints the built page, and reads the PDF
    stet prove
    stet release        # writes the site to site/dist

It's written in Stet and has no server. Stet's pages are experimental, and this one has only been
tried in Chromium.

## Using it

- **Move the sliders,** or pick a ready-made policy. The map colors each road by when it's cleared,
  or by how that differs from the policy that you compare with. *Watch the plows* replays the shift.
- **Click a road** to see when it's cleared and why, or to rush or close it. From the keyboard,
  choose it under *Plowing order*, *Unreachable* or *Hold-ups*. Closing its card returns the focus to
  that name, or to the open report's tab if the name has gone. Going on from one card to its
  hold-up's doesn't change where the focus returns.
- **Escape** closes one thing at a time. While a table's filter or *Columns* is open, it closes just
  that and leaves the focus on its button. Otherwise it closes the card. A tooltip that's showing goes
  before either.
- **Zoom** with the buttons under the map, by pinching or double-clicking, or with +, − and 0. No
  control lies over the map, so every stretch can be pressed without zooming, at any width from 320
  pixels.
- **Choose what to *Wait until*:** a home's own road is cleared, or there's a way out.
- **Save** your weights under a name, and *Compare policies* ranks them by each village's wait.
  *Who pays for what* shows the winners and losers of each weight by itself. The seven reports' tabs
  take as many rows as they need, so all are in sight.
- ***Find fairest*** tries all 14,641 settings of the sliders. The longest wait of any village
  decides, and then the county's average, both in whole minutes. If nothing is fairer, the sliders
  stay. Otherwise a tie goes to the lowest Traffic, then School buses, Homes and Steep hills. It takes
  some seconds, and changing the sliders, the fleet, the closures, a rush or *Wait until* calls it
  off.
- **Print** with the browser's usual settings. The map keeps its dark ground, and the legend and the
  charts their colors. An open card prints in place of *Who waits?*, as on the screen.

High-contrast themes aren't supported, and the map may be unreadable in one.

### Hospital access

The hospital is approached from the west end of Main Street and the east end of Route 9 East.

- The seven stretches of Main Street, Route 9 East and Hospital Drive are always hospital access. So
  is every stretch on the quickest drive over open roads, with the blade up, from each end to the
  hospital's door. Where drives tie, all of them count.
- Those beyond the seven are the *detour*, which depends on the closures alone. They rank equally
  with the seven, and are marked in the same way.
- *Hospital access clear* is when the last of them all that a plow can reach is cleared. If just one
  end has no open drive to the door, that's said beside the time. It's "blocked" only when neither
  has one, or no plow can reach the door.

### The way out

A stretch has a *way out* from the first moment when it's cleared and cleared stretches join either
of its ends to the hospital's door. Only finished stretches count, and those finished in the same
second count one by one, in plowing order. A stretch is *held up* if its way out shows a later minute
than its clearing. Its *hold-up* is the stretch whose clearing gave it the way out.

- ***Wait until*** starts on "Own road is cleared", and changes no plan. *Who waits?*, "Average home
  waits", *Compare policies*, *Who pays for what*, both colorings of the map and *Find fairest* follow
  it, and each says which wait it shows. The other three totals and *Plowing order* don't.
- Under "There's a way out", homes that never get one are cut off. If no plow can reach the door,
  that's every home, and the page gives that as the reason, even if the yard is shut in too. A road
  that's cleared but has no way out, at that moment of a replay or ever, is striped.
- In *Who waits?*, each village also shows when its last home's chosen wait ends, rounded up, leaving
  out those that are cut off.
- **A cleared stretch's card,** under either choice, says when it has a way out, or that it never
  does, and names any hold-up. The map traces the quickest drive to the door, with the blade up, from
  whichever end is quicker, over just the roads cleared when the stretch gets its way out. A stretch
  that ends at the door has no drive to trace.
- ***Hold-ups,*** under either choice, lists each stretch that holds up others, with the homes on
  those and their longest extra wait. That's the difference between the two minutes on a card. Most
  homes come first, and ties go in plowing order.

### Rushes

When a call comes in, *Rush this stretch* on its card sends a plow there. The minute of the call is a
whole number from 0 to 1,440, and starts at 0. Anything else is refused with a message, and changes
nothing. The card can also change the minute or cancel the rush, and *Cancel all rushes* is under the
map.

- A rush is *due* from the first second of its minute. A plow that comes free then or later takes it
  ahead of the other roads, however few points it has, and fetches salt if need be. No plow drops a
  job, or waits for a call. Among rushes that are due, points a minute and the usual ties decide.
- **Hospital access is still claimed first,** as the brief says. So a rush on another road waits until
  all of that is claimed, and a rushed hospital stretch goes ahead of the rest of hospital access.
- A rush changes no claim made before its minute, so a stretch that's claimed by then stays as it
  was. An unreachable one stays unreachable, and keeps its rush in case roads reopen.
- Every rush is marked on the map and beside the stretch's name in the tables, even one that changes
  nothing. The card gives the rush as the reason just when it was due as the stretch was claimed.
- **A rush can make its own stretch wait longer.** So where the card gives the rush as the reason, it
  also gives the clearing and way-out times that canceling just that rush would, under either *Wait
  until*. For each that shows a later minute with the rush, it says so, with the difference between
  the two minutes. If there's never a way out, it gives just the clearing time.
- Rushes aren't part of a policy. Every policy faces the same ones, in every report and in *Find
  fairest*. They don't change the times that the map's colors stand for, so that the map can be
  compared before and after a rush.

### What's stored

Saved policies stay in this browser. The sliders, the fleet, the closures, the rushes and *Wait until*
start over at a reload.
A browser that's killed can lose its last minute of saves, and of two tabs that save in the same few
milliseconds, one may lose.

If one stored policy is damaged, the page says that none could be read, and the next save starts a
new list. The old text is kept under "policies.unread", which the page never shows.

## The rules, and what's proved

These are proved of the code that plans a storm (`dispatch`, in site/src/rules), for any fleet, any
rushes and any network within the limits below.

- **Planning always ends, and never panics.** That includes finding the drives and the ways out, and
  it holds of the county with any roads closed or rushed, and any weights.
- **Plows never jump.** Each starts at the yard. Each move begins where and when the last one ended,
  follows an open stretch, and takes that stretch's time.
- **Plows never spread more salt than they carry.** They get more only at the yard, and never more
  than fits.
- **Every stretch is credited as cleared once, or listed as unreachable.** Each credit is for a pass
  that a plow made. A stretch is only listed if it's closed, or no open roads join it to the yard.
- **Hospital access roads are claimed before any others,** apart from those that are unreachable.
- **A plow takes the most points a minute** of all the unclaimed stretches that it can reach, once
  the hospital rule and then the rushes that are due have had their say. The minutes count the
  quickest drive there, any trip for salt and the plowing, and the job takes exactly that long.
- **The plow that comes free first chooses first,** and of those free together, the lowest-numbered.
  Of two stretches with equal points a minute it takes the quicker job, and then the first in the
  table of roads.
- **A rush that's due never loses to an unrushed stretch on points a minute.** From the first second
  of its minute, it's only passed over for another that's due, or for hospital access if it isn't
  that itself. A job is recorded as rushed just when its rush was due.
- **A rush changes no claim made before its minute.** Add, move or cancel any rushes, and each claim
  before the earliest minute involved keeps its place in the order, its plow, its stretch and
  its times.
- **A plow does nothing but its jobs.** Each of its moves is part of exactly one. It claims the next
  just where and when the last one ended, reloads once for each job that it's short of salt for, and
  doesn't stop while a stretch that it can reach is unclaimed.

These are proved of the figures behind the page (site/src/county), apart from the parts that are
said to be only tested.

- **Closing roads** closes just those, and changes no stretch's ends, times or salt.
- **Hospital access is just the roads that the table of roads names, and the quickest drives to the
  door.** Every stretch of every such drive counts. That no other stretch does is only tested.
- **The roads marked as hospital access are the ones that go first,** detours included, with any
  closures, rushes, weights and fleet.
- **By the time that's given for hospital access, cleared roads join the door to each end** that has
  an open drive to it. Every hospital access stretch that a plow can reach is cleared by then. It's
  "blocked" if no plow can reach the door. That it's otherwise "blocked" just when neither end has a
  drive is only tested.
- **The clearing times come from a plan that keeps all the rules above.** A stretch has a time unless
  it's listed as unreachable. The shift ends at the latest of the times. The trips for salt are the
  reloads made.
- **A way-out time is exact.** By then the stretch is cleared and cleared roads join it to the door,
  and at no earlier second is that so. If that never happens, no time is given. Stretches that are
  finished in the same second count one by one, in plowing order.
- **The traced drive** starts at an end of the stretch, is unbroken, ends at the door, and uses only
  roads cleared when the stretch gets its way out. No drive over those roads is quicker, from either
  end. There's a drive just when there's a way-out time.
- **A stretch's times without its rush** are those of the storm in which that rush is canceled and
  every other stays as it is, under either wait. Which cards give them, and what they call later, is
  only tested.
- **The choice of wait changes no plan.** A home's wait ends when its own stretch is cleared, or at
  that stretch's way-out time, whichever is chosen.
- **Under either choice, each home counts once, in its own village's wait,** as served or as cut off,
  and the villages' homes add up to the county's. A wait is within half a minute of the exact average
  of the served homes' times. The longest wait is the longest of any village. That "last home" is the
  latest of all a village's served homes is only tested.
- **A change in *Who waits?* or *Who pays for what* compares a village with itself.** The differences
  in *Compare policies* and on the map are only tested.
- **When *Find fairest* finishes, no setting of the sliders has a better score than its answer.** It
  keeps your weights unless others score better, and then takes the lowest of those that tie. The
  scoring is only tested: that it goes by the longest wait of any village and then the county's
  average, under your fleet, closures, rushes and *Wait until*.
- **Saving or deleting a policy leaves the others in the list as they were,** in their order. A name
  is refused just when it's too long, or looks blank or like another. Telling how a name looks is only
  tested, and so is storing the list, which can lose policies (see *What's stored*).

### Where the proofs stop

- A network has at most 10,000 junctions and 10,000 stretches. A stretch takes at most a day to drive
  or plow, and is worth at most a billion points. The types refuse more, and the county is checked
  against them as the page is built. The owner has confirmed these limits.
- No proof is about how much time or memory planning takes.
- The proofs take the county's lengths, times, salt and points as they're given, and likewise which
  junctions are the door and the two ends.
- No proof is about the page's state or views, so none says that a slider or a figure is wired to
  the right value.

### Checked at run time

Outside planning, indexes and sums are checked as they run, such as those that add up a wait. So is
the rule that an outcome's atlas has as many stretches as the county, wherever the compiler can't
see it. One that failed would panic, and not give a wrong figure.

### Only tested

- **That a rush changes nothing at all** if its stretch is unreachable, or claimed before its minute.
  That's tried on generated networks. Whole plans are also compared with a slow model
  (rules/model.tests), with generated rushes, 1 to 8 plows and 1 to 10 tons.
- **That every policy is given the same rushes,** in each report and in *Find fairest*, and reading
  the minute that's typed.
- **Turning the county's roads and your weights into times, salt and points.** A reference
  (county/reference.tests) works those out again from the table of roads, and plays out the storm
  with the slow model. It's compared for all 80 fleets, with each one stretch closed, and for
  generated closures, rushes, weights and fleets. It reads the rules as the page does, so it would
  catch a slip but not a misreading.
- **Which stretches count as held up, and the rows of *Hold-ups*.** The rows and their order are
  compared with the reference's, for the same fleets, closures, rushes and weights. Rounding a time
  up to its minute is only tested too.
- **That there's no detour while the seven stretches are open,** on generated closures.
- **That a card's times without its rush are those that *Cancel the rush* then shows,** in storms
  with generated weights, fleets, closures and rushes (views/inspector.tests).
- **What the page shows,** and which two storms *Who pays for what* compares. views/figures.tests
  compares the main figures with the reference's, and the other page tests have theirs written out.
- **Running *Find fairest*:** its progress, calling it off, and putting its answer on the sliders.
  The reference tries all the settings too, for own roads. The search runs in a worker, and takes 5
  to 10 seconds in Chromium, for either wait. If the worker can't be loaded, it runs between the
  page's frames and takes twice as long. That last part has only been tried by hand.
- **Where the focus goes** when a card closes, after generated steps, and what Escape closes
  (state/selection.tests).
- **That every stretch can be pressed, and every tab seen.** The middles of all 141 are pressed at two
  widths. That no control is over the map is checked every 8 pixels from 320 to 1,920, and the tabs
  every 16. Touch screens are emulated.
- **Printing.** test/paper.mjs has Chromium print each report to a PDF without background graphics,
  and checks its colors and their contrast. Where the sheets break has only been looked at by hand.
- **The browser's storage,** including Undo, two tabs, and a save or a deletion that it refuses.
  state/policies.tests mixes those at random, and compares what's stored with a plain list.

If the roads change, the reference gives the tests' figures again. The first of these prints the main
ones as the page words them, and the second lists every job, which the rest come from.

    stet eval -v site/src/views/figures.tests 'figures(Setting { weights: [2, 9, 4, 7], plows: 5 })'
    stet eval -v site/src/county/reference.tests 'survey(["Camp Road #1"]).storm([5, 5, 5, 5]).order'

## Where the brief was silent

The owner has confirmed these choices.

- *Claimed* first isn't *finished* first. Once the last hospital stretch is claimed, a free plow goes
  on to other roads, and may finish one sooner.
- A village's wait is the time until a home's own stretch is cleared, or has a way out if that's
  chosen, averaged over its homes. Homes that are cut off are left out of the average, and counted
  beside it or above its report.
- Each notch of a weight shares out 10,000 points over the county, less up to 67 that are lost in
  rounding each stretch's share down. So Tower Road gets nothing for its traffic. Only the balance of
  the weights matters.
- Of two stretches with equal points a minute, the quicker job wins. So roads that are worth nothing
  are still cleared.
- A plow may drive over uncleared roads with its blade up, at full speed, and gets no credit for it.
- A plow goes for salt only when it hasn't enough for the stretch that it has chosen. The smallest
  load is enough for any one stretch, and the yard has no queue.
- A policy is just its four weights. All are compared under the same fleet, closures and rushes.
- A policy's name has up to 40 characters, and can't repeat another's or be "On the sliders".
  Capitals, extra spaces and invisible characters don't make it a new name.
- While the policy that you compare with is deleted, Traffic first stands in for it.
- If the browser won't store a save or a deletion, the page says so and leaves the list as it was.

## The code

| In site/src | |
|-|-|
| rules/ | The network, the quickest drives, a plow, its choice, rushes, the dispatcher and the ways out, with their claims |
| county/ | Tamarack County's roads and hospital, the weights, the policies and what they come to |
| drawing/ | Curves, scenery, bands of color and wording, as plain functions |
| state/ | The page's vars |
| views/ | What's drawn, with its styles and page tests |

It uses Stet's look, data_table, zoomable, tabs, toasts, tooltips and icons. Of the parts that might
have fitted, it leaves dialog (a deletion has Undo instead), combobox and menus (the table's search,
a plain select and two radio buttons are enough), shortcuts (there's only Escape), sortable
(policies are ranked by their columns) and panes (the map keeps its shape, and the page scrolls).
Stet has no part for charts here, so those are drawn by hand.
