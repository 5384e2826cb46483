test "each home counts once, and those that are cut off are counted apart" {
  wait = wait_of([
    Frontage { homes: 9, wait_ends_at: 600 },
    Frontage { homes: 1, wait_ends_at: 6600 },
    Frontage { homes: 0, wait_ends_at: 99_000 },
    Frontage { homes: 4, wait_ends_at: none },
  ])
  expect wait == Wait { minutes: 20, served: 10, cut_off: 4 }
}

test "homes that no plow gets to have no wait to report, rather than a wait of nothing" {
  expect wait_of([Frontage { homes: 4, wait_ends_at: none }]).minutes is none
  expect wait_of([]).minutes is none
}

expect wait_of([Frontage { homes: 1, wait_ends_at: 89 }]).minutes == 1
expect wait_of([Frontage { homes: 1, wait_ends_at: 90 }]).minutes == 2

expect [minutes_later(121, 120), minutes_later(180, 1)] == [1, 2]
expect [minutes_later(120, 61), minutes_later(60, 61), minutes_later(none, 1)] == [none, none, none]
