// What a batch does to flash_model.stet's device. This file is only here for proved.stet, and is
// never compiled.

import ./flash_model {
  after_steps, data_on, has_all_data, is_erased, is_ready, is_safe_step, was_made,
}
import ./steps {
  Move, Step, SteppedSwap, are_disjoint, batch_of, cold_moves_of, displaced_moves_of, involves,
  round_of,
}

// Whether each step is safe on the device that the steps before it leave.
pub spec fn is_safe_run(start: [Int?], device: [Int?], run: [Step]) -> Bool {
  every at, step in run { is_safe_step(start, after_steps(device, run[..at]), step) }
}

spec fn are_apart(moves: [Move]) -> Bool {
  every i, move in moves {
    every j in 0..i { moves[j].from != move.from and moves[j].to != move.to }
  }
}

spec fn can_be_one_round(device: [Int?], moves: [Move]) -> Bool {
  are_apart(moves) and every move in moves {
    data_on(device, move.from) is not none and is_erased(device, move.to)
  }
}

// Whether `after` is what the first `done` steps of a round make of `before`.
spec fn is_partway(before: [Int?], after: [Int?], moves: [Move], done: Int) -> Bool {
  after.size == before.size
    and (every i, move in moves {
      data_on(after, move.to) == (if i < done { data_on(before, move.from) } else { none })
        and data_on(after, move.from)
          == (if moves.size + i < done { none } else { data_on(before, move.from) })
    })
    and every block in 0..before.size {
      after[block] == before[block] or any move in moves { move.from == block or move.to == block }
    }
}

proof fn round_gets_partway(device: [Int?], moves: [Move], done: Int) {
  require can_be_one_round(device, moves), 0 <= done <= 2 * moves.size
  decreases done
  claim is_partway(device, after_steps(device, round_of(moves)[..done]), moves, done)

  if done > 0 {
    round_gets_partway(device, moves, done - 1)
    prove round_of(moves)[..done][..done - 1] == round_of(moves)[..done - 1]
  }
}

// A copy only changes an erased block, and an erase only one whose data has been copied.
proof fn next_step_is_safe(start: [Int?], before: [Int?], after: [Int?], moves: [Move], done: Int) {
  require has_all_data(start, before, none), can_be_one_round(before, moves)
  require 0 <= done < 2 * moves.size, is_partway(before, after, moves, done)
  claim is_safe_step(start, after, round_of(moves)[done])
}

proof fn round_is_safe(start: [Int?], device: [Int?], moves: [Move]) {
  require has_all_data(start, device, none), can_be_one_round(device, moves)

  spec run = round_of(moves)
  spec end = after_steps(device, run)
  claim is_safe_run(start, device, run)
  claim is_partway(device, end, moves, run.size)
  claim has_all_data(start, end, none)

  prove every at, step in run { is_safe_step(start, after_steps(device, run[..at]), step) } by {
    // The steps before this one leave the device partway through the round.
    round_gets_partway(device, moves, at)
    next_step_is_safe(start, device, after_steps(device, run[..at]), moves, at)
  }

  round_gets_partway(device, moves, run.size)
}

proof fn runs_join(start: [Int?], first: [Step], second: [Step]) {
  spec halfway = after_steps(start, first)

  require is_safe_run(start, start, first), is_safe_run(start, halfway, second)

  claim after_steps(start, first + second) == after_steps(halfway, second)
  claim is_safe_run(start, start, first + second)

  if second.size > 0 { runs_join(start, first, second[..second.size - 1]) }
}

proof fn displaced_moves_are_apart(swaps: [SteppedSwap]) {
  require are_disjoint(swaps)
  claim are_apart(displaced_moves_of(swaps))

  if swaps.size > 0 { displaced_moves_are_apart(swaps[..swaps.size - 1]) }
}

pub proof fn batch_is_safe(start: [Int?], swaps: [SteppedSwap]) {
  require are_disjoint(swaps), every swap in swaps { is_ready(start, swap) }

  spec end = after_steps(start, batch_of(swaps))
  claim is_safe_run(start, start, batch_of(swaps))
  claim every swap in swaps { was_made(start, end, swap) }
  claim end.size == start.size
  claim every block in 0..start.size { involves(swaps, block) or end[block] == start[block] }

  displaced = displaced_moves_of(swaps)
  cold = cold_moves_of(swaps)
  displaced_moves_are_apart(swaps)
  round_is_safe(start, start, displaced)

  // The first round has erased each target that held data.
  halfway = after_steps(start, round_of(displaced))
  prove every swap in swaps {
    is_erased(halfway, swap.to) and data_on(halfway, swap.from) == data_on(start, swap.from)
  }

  round_is_safe(start, halfway, cold)
  runs_join(start, round_of(displaced), round_of(cold))
}
