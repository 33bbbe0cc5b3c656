test "swaps spread the wear over every block" {
  policy = Policy { cooldown: 500, budget: 2, min_wear_gap: 50 }
  expect run_device(100_000, Policy { ..policy, budget: 0 }).wear() == (0, 12_500)

  // Perfectly even wear, with no swaps to pay for, would be 1,563 erases a block.
  (least, most) = run_device(100_000, policy).wear()
  expect least >= 1_200 and most <= 2_000
}
