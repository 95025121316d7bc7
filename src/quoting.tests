import random

// A wrong answer from the machine only sends tokens to be looked at one by one, so no test of the
// tokens would notice it.
test "the machine finds just the events that change the state, however many a window has" (
  seed: u32,
) {
  var rng = random.new(seed), carry = QuotingCarry {}, state = State.outside
  for _ in 0..20 {
    density = rng.below(row_size + 1)
    var low: u64 = 0, high: u64 = 0, comments: u64 = 0, edges: u64 = 0
    for k in 0..row_size {
      if rng.below(row_size) >= density { continue }

      lane = u64(1) << k
      event = Event.all[rng.below(Event.all.size)]
      if event is :first_quote | :line_end { low |= lane }
      if event is :second_quote | :line_end { high |= lane }
      if event is :comment { comments |= lane }

      next = state_after(state, event)
      if next != state { edges |= lane }
      state = next
    }

    expect run_machine(low, high, comments, edit carry) == edges
    carry.is_open = u64(Int(state != :outside))
  }
}
