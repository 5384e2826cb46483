// The model's rules and assumptions, in a dispatcher's words.
import ../county/county { sections }
import ../county/weights { points_a_notch }
import ../rules/call_minute { last_call_minute }
import ../rules/plow { reload_seconds }

pub view Method() {
  <dl class="method">
    <div>
      <dt>"Weights become points"</dt>
      <dd>
        "Each notch of a weight hands out {points_a_notch.with_commas()} points among the county's "
        "{sections.size} stretches. They go by miles driven, by miles of bus route, by homes, or by "
        "feet climbed, and each share is rounded down, so a very quiet road may get none. "
        "Only the balance matters, so 2, 2, 2, 2 is the same policy as 5, 5, 5, 5."
      </dd>
    </div>
    <div>
      <dt>"A free plow takes the most points a minute"</dt>
      <dd>
        "The minutes count the drive there and the plowing. Hospital access roads are claimed before "
        "any others, whatever the weights say. Plows don't plan ahead, so one notch can send a plow "
        "across the county and move a village's wait by half an hour or more."
      </dd>
    </div>
    <div>
      <dt>"A rush jumps the queue"</dt>
      <dd>
        "Rush a stretch from its card, with the minute of the call, from 0 to "
        "{last_call_minute.with_commas()}. From that minute exactly, the next plow to come free takes "
        "it, however few points it has, and fetches salt if need be. No plow drops a job. Hospital "
        "access is still claimed first, and a rushed hospital stretch goes ahead of the rest of that. "
        "Among rushes that are due, points a minute decide."
      </dd>
    </div>
    <div>
      <dt>"A rush can backfire"</dt>
      <dd>
        "The plow that takes it may be far away, and the roads that lead out may be left for later. So "
        "when a stretch is claimed because it's rushed, its card also gives the clearing and way-out "
        "times that you'd get by canceling just that rush. If the rush makes either a later minute, "
        "the card says by how much."
      </dd>
    </div>
    <div>
      <dt>"Every policy faces the same rushes"</dt>
      <dd>
        "A stretch that's claimed before its minute stays as it was, though a policy that would get to "
        "it later still feels the rush. An unreachable one keeps its rush in case roads reopen. Every "
        "report and Find fairest go by the rushes, and changing one calls off a search. They aren't "
        "saved with a policy, and a reload forgets them."
      </dd>
    </div>
    <div>
      <dt>"A detour to the hospital goes first too"</dt>
      <dd>
        "Main Street, Route 9 East and Hospital Drive are always hospital access. So is the quickest "
        "drive over open roads, with the blade up, to the hospital's door from the west end of Main "
        "Street and from the east end of Route 9 East. If a closure sends that drive another way, the "
        "detour ranks equally with them while the closure lasts. Where drives tie, all of them count."
      </dd>
    </div>
    <div>
      <dt>"When hospital access is clear"</dt>
      <dd>
        "It's clear once every hospital access stretch that a plow can reach is cleared, detours "
        "included. If one end has no open drive to the door, that's said beside the time. It's blocked "
        "only when neither end has one, or no plow can reach the door."
      </dd>
    </div>
    <div>
      <dt>"A cleared road may have no way out"</dt>
      <dd>
        "A stretch has a way out from the first moment when it's cleared and cleared stretches join "
        "either of its ends to the hospital's door. Only finished stretches count, and those finished "
        "in the same second count one by one, in plowing order. While its card is open, the map traces "
        "the quickest drive to the door, with the blade up, over just the roads cleared by then."
      </dd>
    </div>
    <div>
      <dt>"You choose what ends a wait"</dt>
      <dd>
        "“Wait until” changes no plan, but every wait follows it, and so do the map's colors and Find "
        "fairest. Under “There's a way out”, a road that's cleared but has none is striped, and homes "
        "that never get one are cut off. If no plow can reach the door, that's every home. A village's "
        "average and its last home both leave out those that are cut off."
      </dd>
    </div>
    <div>
      <dt>"Hold-ups are the roads that others wait for"</dt>
      <dd>
        "A stretch is held up if its way out shows a later minute than its clearing, and the difference "
        "is its extra wait. Its hold-up is the stretch whose clearing gave it the way out. The report "
        "ranks those by the homes that they hold up, with ties in plowing order."
      </dd>
    </div>
    <div>
      <dt>"Salt runs out"</dt>
      <dd>
        "If a plow hasn't enough for a stretch, the minutes also count the way round by the yard, and "
        "{reload_seconds / 60} more to reload. Steep roads are slower and take more salt. In a replay, "
        "the white ring around a plow is its load."
      </dd>
    </div>
    <div>
      <dt>"What's left out"</dt>
      <dd>
        "The county is made up, no more snow falls, and one pass clears both lanes. A plow can drive "
        "any open road with its blade up, at the same speed whether it's been cleared or not. Moments "
        "in the shift are rounded up to the minute, and average waits to the nearest."
      </dd>
    </div>
  </dl>
}
