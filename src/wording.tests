import ./samples { small_books, ticking }

expect exact_kilos(1234_05) == "1,234.05" and exact_kilos(0) == "0.00"
expect kilos(1200_00) == "1,200" and kilos(1_50) == "1.50"

test "a group is named in the order of the books, whichever tick came first" {
  filter = ticking([:cart(:red), :shed(:river), :shed(:north)])
  expect group_name(small_books(), filter) == "North/River, Red"
  expect group_size(small_books(), filter) == "3 sacks, booked at 150 kg"
}

expect percent(6_45, 145_00) == "4.4%" and percent(2, 3) == "66.7%"
expect kilo_range(Range { least: 7_50, most: 18_50 }) == "7.50 to 18.50"
expect kilo_range(Range { least: 5_00, most: 5_00 }) == "5.00"
expect sack_range(Range { least: 1, most: 1 }) == "1 sack"
expect sack_range(Range { least: 2, most: 2 }) == "2 sacks"
expect sack_range(Range { least: 10, most: 18 }) == "10 to 18 sacks"
