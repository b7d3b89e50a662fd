import ./playing { at_case, case_1_after }

const down = "\x1b[B"
const left = "\x1b[D"

test "ticks select a group, and c clears them" {
  expect case_1_after("").contains("Selected: The whole depot")
  expect case_1_after(" {down} {left} ").contains("Selected: North/River, Blue")
  expect case_1_after(" j c").contains("Selected: The whole depot")
}

test "the cursor wraps around, and stays on a name in a shorter column" {
  expect case_1_after("llk ").contains("Selected: Winter")
  expect case_1_after("llkl ").contains("Selected: Green")
}

test "Enter drills down to a stack and a sack, and Escape comes back up" {
  to_stack = "j \t{each(down, "j")}\r"
  expect case_1_after(to_stack).contains("Selected: Stack 8 ")
  expect case_1_after("{to_stack}j\r").contains("Selected: Stack 8, sack 2 ")
  expect case_1_after("{to_stack}j\r\x1b\r").contains("Selected: Stack 8, sack 2 ")
  expect case_1_after("{to_stack}\x1b\r").contains("Selected: Stack 8 ")
  expect case_1_after("{to_stack}\x1b").contains("Selected: River ")
}

test "Enter turns from the names to the stacks and the sacks, and Escape turns back" {
  var game = at_case(:apprentice, 2)
  names = game.press("")
  expect names.contains("╭ The books ─") and names.contains("Selected: The whole depot")
  stacks = game.press("\r")
  expect stacks.contains("╭ The books › stacks ─") and not stacks.contains("Sack no.")
  sacks = game.press("\r")
  expect sacks.contains("╭ The books › stacks › sacks ─") and sacks.contains("Sack no.")
  expect sacks.contains("Selected: Stack 1 ")
  expect game.press("\x1b") == stacks and game.press("\x1b") == names
}

test "a tick closes the open stack" { expect case_1_after("\t\r\tj ").contains("Selected: River ") }

test "among the stacks, a turns back to the names without accusing one" {
  expect case_1_after("\ta") == case_1_after("")
}

test "the clerk strikes out the names that a weighing clears" {
  expect not case_1_after("").contains("×")
  screen = case_1_after(" w")
  expect screen.count("×") == 11 and screen.contains("] River") and screen.contains("] Mill")
  expect case_1_after("x").contains("The clerk is striking")
}

test "at the higher ranks, only the player strikes out names" {
  var game = at_case(each(:auditor, :inspector, :assessor), 1)
  expect not game.press(" w").contains("×")
  expect game.press("x").contains("×North")
  expect not game.press("x").contains("×")
}

test "the largest depot's names all fit on the smallest screen" {
  var game = at_case(each(:auditor, :inspector), 1)
  screen = game.press("")
  expect game.state.books().suspects.all(name => screen.contains("[ ] {name.title()}"))
}
