import ../screen_helpers { dialog_after, screen_after }

test "? lists the keys" { expect screen_after("?").contains("turn the sky") }

test "the help explains both uses of f" {
  help = dialog_after("?")
  expect help.has("f find the best times and fronts for the object")
  expect help.has("o, then f plan the tour's fronts, for comfort with few turns")
}

test "the help explains 1" {
  expect dialog_after("?").has("o, f, 1 switch to a plan with one front and no turns, or back")
}

test "?, q and Enter each close the help, and leave the screen as it was" {
  expect screen_after("?{each("?", "q", "\r")}", (80, 24)) == screen_after("", (80, 24))
}
