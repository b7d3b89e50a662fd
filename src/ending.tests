import ./cases { Rank }
import ./playing { at_case, case_1_after }
import ./samples { words_of }

test "the verdict tells a proof from a guess" {
  expect case_1_after("jay").contains("You're right. It was the River shed.")
  expect case_1_after("jay").contains("★☆☆  A lucky guess: your weighings left 13 suspects.")
  expect case_1_after(" wcj way").contains("★★★  Proved beyond doubt, with 2 weighings to spare.")
  expect case_1_after("w wcjj wwck wway").contains("★★☆  Proved beyond doubt")
}

test "the verdict explains a wrong accusation" {
  expect case_1_after("lay").contains("You've wronged Farmer Abbot. It was the River shed.")
  expect case_1_after(" wjjay").contains("☆☆☆  An unlucky guess: your weighings left 2 suspects.")
  expect case_1_after(" way").contains("☆☆☆  Your own weighing 1 had cleared the North shed.")
  var game = at_case(:apprentice, 3)
  expect game.press("whjj wllkkay")
    .contains("Taken together, your own weighings had cleared Farmer Abbot.")
}

// The whole depot lacks 71.07 kg, and so do the Green cart's sacks. Either weighing would fit
// Abbot, but together they show that nothing is missing from his sacks on the other carts.
test "an answer that's found by comparing two weighings is a proof" {
  var game = at_case(:apprentice, 3)
  weighed = game.press("whjj w")
  expect weighed.count("71.07 │") == 2 and weighed.contains("×Abbot")
  expect game.press("ay").contains("★★★  Proved beyond doubt")
}

test "the verdict counts the source's sacks, whoever was accused" {
  expect case_1_after("j ").contains("28 sacks, booked")
  expect words_of(case_1_after(each("ay", "jay"))).contains("In all, 28 sacks were short.")
}

test "the verdict's story goes by the kind of source" {
  (rank, number, source, clue, sacks): (Rank, Int, Str, Str, Int) = each(
    (:apprentice, 2, "the Mill shed", "a loose board", 42),
    (:apprentice, 3, "the Green cart", "a false floor", 44),
    (:auditor, 4, "Farmer Abbot", "a neat slab of lead", 43),
    (:auditor, 1, "the Summer tallyman", "remarkably fat hens", 59),
  )

  verdict = at_case(rank, number).words_after("ay")
  expect verdict.contains("It was {source}.") and verdict.contains(clue)
  expect verdict.contains("In all, {sacks} sacks were short.")
}
