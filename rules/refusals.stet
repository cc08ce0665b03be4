// What it means for a table to be refused with good reason.
part of ladder

// Whether a refusal's rung really has that flaw. Ladder.new claims this, so it accepts every table
// that has none.
spec fn is_justified(refusal: InvalidRung, rungs: [Rung]) -> Bool {
  at = refusal.position
  if refusal.flaw is :not_from_zero {
    return at == 0 and (rungs.size == 0 or rungs[0].threshold != 0)
  }

  if not (0 <= at < rungs.size) { return false }

  row = rungs[at]
  match refusal.flaw {
    :out_of_order => at > 0 and row.threshold <= rungs[at - 1].threshold
    :never_used => at + 1 < rungs.size and is_never_used(row, rungs[at + 1].threshold)
    :steps_backward => at > 0 and steps_backward(rungs[at - 1], row)
    else => row.has_flaw(refusal.flaw)
  }
}

spec fn is_never_used(row: Rung, next_threshold: Int) -> Bool {
  row.can_round() and gets_to(next_threshold, row, row.threshold)
}

// Whether some quantity stays on the rung before, and shows there as more than this rung's first.
spec fn steps_backward(before: Rung, row: Rung) -> Bool {
  before.can_round() and row.can_round() and any quantity in before.threshold..row.threshold {
    not gets_to(row.threshold, before, quantity)
      and size_on_rung(before, quantity) > size_on_rung(row, row.threshold)
  }
}
