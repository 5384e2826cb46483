# Whose Road Is Plowed First

A page for arguing about snow. Weight traffic, school buses, homes and steep hills, and it plays out
a storm over the 141 stretches of road in made-up Tamarack County, and shows which of its seven
villages wait longer for your choice.

    stet run --watch    # serves it on port 8080 (needs Node 22.15 or later)
    stet test           # some of the page tests need Chromium
    stet prove
    stet release        # writes the site to site/dist

It's written in Stet and has no server. Stet's pages are experimental, and this one has only been
tried in Chromium.

## Using it

- **Move the sliders,** or pick a ready-made policy. The map colors each road by when it's cleared,
  or by how that differs from the policy that you compare with. *Watch the plows* replays the shift.
- **Click a road** to see when it's cleared and why, or to close it. From the keyboard, choose it
  under *Plowing order*.
- **Save** your weights under a name, and *Compare policies* ranks them by each village's wait.
  *Who pays for what* shows the winners and losers of each weight by itself.
- ***Find fairest*** tries 256 mixes of 0, 3, 6 and 10, for the one whose worst-off village waits
  least. There may be a fairer one in between.

Saved policies stay in this browser. The sliders, the fleet and the closures start over at a reload.

## The rules, and what's proved

These are proved of every plan that `dispatch` returns, for any network, points and fleet
(site/src/rules).

- **Plows never jump.** Each starts at the yard. Each move begins where and when the last one ended,
  follows an open stretch, and takes that stretch's time.
- **Plows never spread more salt than they carry.** They get more only at the yard, and never more
  than fits.
- **Every stretch is credited as cleared once, or listed as unreachable.** Each credit is for a pass
  that a plow made. A stretch is only listed if it's closed, or no open roads join it to the yard.
- **Hospital access roads are claimed before any others,** apart from those that are unreachable.
- **A plow takes the most points a minute** of all the unclaimed stretches that it can reach, once
  the hospital rule has had its say. The minutes count the quickest drive there, any trip for salt
  and the plowing, and the job takes exactly that long.

It's also proved that an average wait is within half a minute of the exact average of the times that
it's given, and that adding a policy to the saved list leaves the others as they were.

The rest is only tested:

- That planning always finishes, without a panic, and how it breaks ties. It's compared with a slow
  model on generated networks.
- Turning the county's roads and your weights into times, salt and points, and gathering each
  village's clearing times.
- All that the page shows, the search for the fairest weights, and the browser's storage. The
  expected figures came from a separate Python program, which isn't kept here.

## Where the brief was silent

- *Claimed* first isn't *finished* first. Once the last hospital stretch is claimed, a free plow goes
  on to other roads, and may finish one sooner.
- A village's wait is the time until a home's own stretch is cleared, averaged over its homes. Homes
  that are cut off are left out of the average, and counted beside it.
- Each notch of a weight shares out 10,000 points over the county, so only the balance matters.
- Of two stretches with equal points a minute, the quicker job wins. So roads that are worth nothing
  are still cleared.
- A plow may drive over uncleared roads with its blade up, at full speed, and gets no credit for it.
- A plow goes for salt only when it hasn't enough for the stretch that it has chosen. The smallest
  load is enough for any one stretch, and the yard has no queue.
- A policy is just its four weights. All are compared under the same fleet and closures.
- A policy's name has up to 40 characters, and can't repeat another's, whatever the case.

## The code

| In site/src | |
|-|-|
| rules/ | The network, the quickest drives, a plow, its choice and the dispatcher, with their claims |
| county/ | Tamarack County's roads, the weights, the policies and what they come to |
| drawing/ | Curves, scenery, bands of color and wording, as plain functions |
| state/ | The page's vars |
| views/ | What's drawn, with its styles and page tests |

It uses Stet's look, data_table, zoomable, tabs, toasts, tooltips and icons. Of the parts that might
have fitted, it leaves dialog (a deletion has Undo instead), combobox and menus (the table's search
and a plain select are enough), shortcuts (there's only Escape), sortable (policies are ranked by
their columns) and panes (the map keeps its shape, and the page scrolls). Stet has no part for
charts here, so those are drawn by hand.
