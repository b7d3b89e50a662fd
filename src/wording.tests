import ./samples { small_books, ticking }

expect exact_kilos(1234_05) == "1,234.05" and exact_kilos(0) == "0.00"
expect kilos(1200_00) == "1,200" and kilos(1_50) == "1.50"

test "a group is named in the order of the books, whichever tick came first" {
  filter = ticking([:cart(:red), :shed(:river), :shed(:north)])
  expect group_name(small_books(), filter) == "North/River, Red"
  expect group_size(small_books(), filter) == "3 sacks, booked at 150 kg"
}

expect percent(6_45, 145_00) == "4.4%" and percent(2, 3) == "66.7%"
expect robbed_sacks(1_99, 20) == "1 sack" and robbed_sacks(2_00, 20) == "1 to 2 sacks"
expect robbed_sacks(2_01, 20) == "2 sacks" and robbed_sacks(18_40, 20) == "10 to 18 sacks"
expect robbed_sacks(2_00, 1) == "1 sack" and robbed_sacks(18_40, 12) == "10 to 12 sacks"
