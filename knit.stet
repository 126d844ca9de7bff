// Plans the bed shifts and loop transfers that shape one row on a flatbed knitting machine.

import ./src/rules { Pass, Row }

// Returns whether these passes do the row safely. Use it on a plan that was stored or written by
// hand.
export fn is_safe_plan(row: Row, passes: [Pass]) -> Bool {
  claim result == rules.is_plan(row, passes)

  rules.check_plan(row, passes)
}
