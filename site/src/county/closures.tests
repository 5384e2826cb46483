// Closures that both the county's tests and the page's use.

// Closing these three shuts the yard in.
pub const yard_exits: List<Text> = ["Depot Street #1", "North Street #1", "Ledge Road #1"]
