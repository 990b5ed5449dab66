const before = Arrival { uptime: 1000 }

test "a call is after those that came before it, and before one that came while it waited" {
  expect place(before, 1001, each(1001, 9000)) > before
  expect place(before, 999, each(1000, 9000)) < before
}

test "calls that come after a restart are the newest, in their own order" {
  later = place(before, 20, 21)
  expect before < place(later, 10, 22) < later
}
