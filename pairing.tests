import random

fn swap_of(from: Int, to: Int) -> Swap { Swap { from, to } }

fn with_gap(min_wear_gap: u32) -> Limits {
  Limits { max_source_wear: u32.max_value(), min_wear_gap, min_age: 0 }
}

test "the coldest data goes to the most worn block, and the next coldest to the next" {
  expect pair_up([10, 900, 20, 800], [400, 2, 500, 1], with_gap(1))
    == [swap_of(2, 1), swap_of(0, 3)]
}

test "cold data that's already on the most worn block stays, and doesn't hold up the rest" {
  expect pair_up([900, 10, 800], [500, 400, 1], with_gap(1)) == [swap_of(1, 2)]
}

test "data never displaces data that's just as old" {
  expect pair_up([10, 900], [500, 500], with_gap(1)) == []
  expect pair_up([10, 900], [0, 0], with_gap(each(0, 1))) == []
}

test "half of an odd age is rounded down" {
  expect pair_up([10, 900], [1, 0], with_gap(1)) == [swap_of(0, 1)]
  expect pair_up([10, 900], [3, 2], with_gap(1)) == []

  oldest = Int.max_value()
  expect pair_up([10, 900], [oldest, oldest / 2], with_gap(1)) == [swap_of(0, 1)]
  expect pair_up([10, 900], [oldest, oldest / 2 + 1], with_gap(1)) == []
}

test "a block with no age is neither a source nor a target" {
  expect pair_up([0, 999, 10, 800], [none, none, 500, 1], with_gap(1)) == [swap_of(2, 3)]
}

test "the target has to be more worn by at least the gap" {
  expect pair_up([10, 15], [500, 1], with_gap(5)) == [swap_of(0, 1)]
  expect pair_up([10, 15], [500, 1], with_gap(6)) == []
  expect pair_up([10, 10], [500, 1], with_gap(0)) == [swap_of(0, 1)]
  expect pair_up([10, 9], [500, 1], with_gap(0)) == []
}

test "ties go to the less worn source, the target with newer data, and then the lower block" {
  expect pair_up([20, 10, 900], [500, 500, 1], with_gap(1)) == [swap_of(1, 2)]
  expect pair_up([10, 900, 900], [500, 2, 1], with_gap(1)) == [swap_of(0, 2)]
  expect pair_up([10, 10, 900, 900], [500, 500, 1, 1], with_gap(1))
    == [swap_of(0, 2), swap_of(1, 3)]
}

test "the largest counts and ages don't overflow" {
  most = u32.max_value()
  expect pair_up([most, 0], [0, Int.max_value()], with_gap(most)) == [swap_of(1, 0)]
  expect pair_up([most, 0], [Int.max_value(), 0], with_gap(0)) == []
}

test "there's nothing to pair with fewer than two blocks" {
  expect pair_up([], [], with_gap(0)) == []
  expect pair_up([7], [500], with_gap(0)) == []
}

test "data only leaves a block that's within the limit on wear" {
  expect pair_up([800, 10, 900], [500, 400, 1], Limits { ..with_gap(1), max_source_wear: 800 })
    == [swap_of(0, 2)]
  expect pair_up([800, 10, 900], [500, 400, 1], Limits { ..with_gap(1), max_source_wear: 799 })
    == [swap_of(1, 2)]
}

// A slow model, which looks at every two blocks to choose each swap.
fn plain_pair_up(erase_counts: [u32], ages: [Ticks?], limits: Limits) -> List<Swap> {
  var swaps = List<Swap>(), unpaired = List.filled_by(ages.size, block => block)
  loop {
    var choices = List<((Int, Int, Int), (Int, Int, Int), Swap)>()
    for from in unpaired {
      for to in unpaired {
        from_age = ages[from] else continue
        to_age = ages[to] else continue
        from_wear = Int(erase_counts[from])
        to_wear = Int(erase_counts[to])
        if from_age > 0
            and from_age >= limits.min_age
            and from_age >= 2 * i128(to_age)
            and to_wear >= from_wear + limits.min_wear_gap
            and from_wear <= limits.max_source_wear {
          choices.push(((-from_age, from_wear, from), (-to_wear, to_age, to), Swap { from, to }))
        }
      }
    }

    (_, _, best) = choices.min_by(((source, target, _)) => (source, target)) else return swaps
    swaps.push(best)
    unpaired.retain(block => block != best.from and block != best.to)
  }
}

// With so few values, ties are common.
type Few = u32 where it <= 3

test "it agrees with the model where many blocks tie" (
  blocks: List<(Few, Few?)>,
  max_source_wear: Few,
  min_wear_gap: Few,
  min_age: Few,
) {
  limits = Limits { max_source_wear, min_wear_gap, min_age }
  erase_counts: List<u32> = blocks.map(((erase_count, _)) => erase_count)
  ages: List<Ticks?> = blocks.map(((_, age)) => age.map(ticks => Ticks(ticks)))
  expect pair_up(erase_counts, ages, limits) == plain_pair_up(erase_counts, ages, limits)
}

test "it agrees with the model on any numbers" (blocks: List<(u32, Ticks?)>, limits: Limits) {
  erase_counts = blocks.map(((erase_count, _)) => erase_count)
  ages = blocks.map(((_, age)) => age)
  expect pair_up(erase_counts, ages, limits) == plain_pair_up(erase_counts, ages, limits)
}

test "it agrees with the model on a device of 200 blocks" {
  var rng = random.new(each(1, 2, 3))
  limits = Limits { max_source_wear: each(20, 40), min_wear_gap: 5, min_age: each(0, 30) }
  erase_counts = List.filled_by(200, _ => u32(rng.below(40)))
  ages: List<Ticks?> = List.filled_by(200, _ => some(rng.below(40)))
  expect pair_up(erase_counts, ages, limits) == plain_pair_up(erase_counts, ages, limits)
}
