test "swaps spread the wear over every block" {
  policy = Policy { cooldown: 500, budget: 2, min_wear_gap: 50 }
  expect run_device(100_000, Policy { ..policy, budget: 0 }).wear() == (0, 12_500)

  // Perfectly even wear, with no swaps to pay for, would be 1,563 erases a block.
  (least, most) = run_device(100_000, policy).wear()
  expect least >= 1_200 and most <= 2_000
}

// The coldest data could take every swap, by moving to and fro between a few worn blocks.
test "no cold data stays parked, whatever the cooldown and the wear gap" {
  policy = Policy { cooldown: each(0, 500, 5_000), budget: 2, min_wear_gap: each(1, 200) }
  (least, most) = run_device(100_000, policy).wear()
  expect least >= 500 and most <= 2_500
}
