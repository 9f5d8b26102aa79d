import ../screen_helpers { dialog_after, escape, screen_after, status_after }

test "a typed place and time change the sky" {
  screen = screen_after("p33.87S 151.21E\rt2027-06-01 12:00\r")
  expect screen.starts_with("2027-06-01 12:00 UTC  33.87°S 151.21°E")
  expect screen.contains("Antares") and not screen.contains("Capella")
}

test "a mistake is explained, and Esc leaves everything as it was" {
  expect screen_after("p95 0\r").contains("a latitude is from -90 to 90")
  expect screen_after("pq+0\r{escape}") == screen_after("")
}

test "what was typed and refused in one box doesn't carry over to the next" {
  refused = "p95 0\r{escape}"
  expect dialog_after("{refused}t") == ["2027-01-07 21:30, or either part"]
  expect status_after("{refused}t22:00\r").starts_with("2027-01-07 22:00 UTC  51.48°N 0.00°E")
}
