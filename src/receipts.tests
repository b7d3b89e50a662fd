// The words of a line among the receipts that's about this stack.
import ./playing { at_case, case_1_after }

fn receipt_line(screen: Str, stack: Int, skipped: Size = 0) -> List<Text> {
  unframed = screen.replace("│", " ").replace("┃", " ")  // The second is a scroll bar.
  lines = unframed.lines().map(line => line.words().map(word => "{word}"))
  lines.filter(words => words.size == 7 and words[0] == "{stack}")[skipped]
}

test "the receipts show each stack's names, sacks and booked weight, and then each sack's" {
  var game = at_case(:apprentice, 1)
  stack = each(1..=6)
  sacks = game.state.books().sacks.filter(sack => sack.receipt.stack == stack)
  receipt = sacks[0].receipt
  names =
    "{receipt.shed.title} {receipt.supplier.title} {receipt.season.title} {receipt.cart.title}"
  stacks = game.press(" \t{"j".repeat(stack - 1)}")
  expect receipt_line(stacks, stack).join(" ")
    == "{stack} {names} {sacks.size} {sacks.sum(sack => Int(sack.kilos))}"
  opened = game.press("\r")
  for at in 0..2 {
    expect receipt_line(opened, stack, at).join(" ") == "{stack} {names} {at + 1} {sacks[at].kilos}"
  }
}

test "there's nothing to open in an empty group" {
  expect case_1_after("l ll \t\r").contains("No receipt matches")
}
