import ./playing { case_1_after }

test "keys don't reach the desk while the drying table is open" {
  screen = case_1_after("dw {each("d", "\r", "\x1b")}j ")
  expect screen.contains("4 weighings left") and screen.contains("Selected: River ")
}

test "an accusation can be taken back before it's confirmed" {
  screen = case_1_after("a{each("n", "\x1b")}w")
  expect screen.contains("3 weighings left") and not screen.contains("It was")
}
