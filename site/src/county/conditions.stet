// What every policy faces. A policy is just its weights, so two storms that are played out under
// the same conditions differ only by those.
import ../rules/dispatch { Fleet }
import ./county { CountyAtlas }
import ./rushes { Rushes }
import ./until { Until }

// The atlas stands for the closures. It's slow to work out, so all the policies share one. It
// comes last because the page looks for a change field by field, and it's slow to compare too.
pub data Conditions { fleet: Fleet, until: Until, rushes: Rushes, atlas: CountyAtlas }
