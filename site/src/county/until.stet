// What ends a home's wait. The phrase goes after "wait", wherever one is shown.
pub table Until | label: Str            | phrase: Str {
  cleared       | "Own road is cleared" | "until own road is cleared"
  way_out       | "There's a way out"   | "until there's a way out"
}
