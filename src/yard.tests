import ./playing { at_case, case_1_after }
import ./samples { ticking }

test "the picture lights just the selected stacks" {
  (keys, stacks) = each(("", 18), ("j ", 6), ("j \t\r", 1), ("l ll ", 0))
  var game = at_case(:apprentice, 1)
  lit = game.frame_after(keys).runs()[2].filter(run => not run.style.dim)
  expect lit.sum(run => run.text.replace(" ", "").char_count()) == stacks
}

test "the picture marks the short stacks only once the case is closed" {
  expect case_1_after(" w").contains("╭River─╮") and not case_1_after(" w").contains("▲")
  expect case_1_after("ay\r").contains("┴──────┴   ┴▲▲▲▲▲▲┴   ┴──────┴")
}

test "each bar is as tall as its stack" {
  var game = at_case(:apprentice, 2)
  north = game.state.books().stacks(ticking([:shed(:north)]))
  expect north.map(stack => stack.sacks) == [8, 5, 11, 10, 10, 12]
  expect game.press("").lines()[2].trim().starts_with("│▅▃▇▆▆▇│")
}
