import ./playing { at_case, case_1_after }

test "the picture lights just the selected stacks" {
  (keys, stacks) = each(("", 18), ("j ", 6), ("j \t\r", 1), ("l ll ", 0))
  var game = at_case(:apprentice, 1)
  lit = game.frame_after(keys).runs()[2].filter(run => not run.style.dim)
  expect lit.sum(run => run.text.replace(" ", "").char_count()) == stacks
}

test "the picture marks the short stacks only once the case is closed" {
  expect case_1_after(" w").contains("╭River─╮") and not case_1_after(" w").contains("▲")
  expect case_1_after("ay\r").contains("┴──────┴   ┴▲▲▲▲▲▲┴   ┴──────┴")
}
