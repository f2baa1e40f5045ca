test "the clock goes round at midnight, however many days pass" {
  days = each(0, 1, 10_000) * 24h
  expect later(7h, days) == 7h
  expect later(23h, days + 1h - 1us) == 24h - 1us
  expect later(23h, days + 1h) == 0s
  expect later(23h, days + 23h) == 22h
}

test "a time that has come is next reached tomorrow" {
  expect time_until(7h, 8h) == 1h
  expect time_until(7h, 7h) == 24h
  expect time_until(23h, 1h) == 2h
}
