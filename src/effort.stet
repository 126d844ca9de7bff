// The search's budget. A step is about the work of looking at one loop once.

pub type OutOfEffort {}

pub unique type Effort { pub readonly left: u64 }

pub fn Effort.new(steps: u64) -> Effort { Effort { left: steps } }

// Pays for some work, or fails and uses up what's left. Pay before you allocate, so that the budget
// limits memory too.
pub fn Effort.spend(edit self, steps: Int) fails OutOfEffort {
  claim fails == (steps > old @left)
  claim @left == max(old @left - steps, 0)

  if u64(steps) > @left {
    @left = 0
    fail OutOfEffort {}
  }

  @left -= u64(steps)
}

// Pays to keep a layout of this many loops, at about a step for each byte.
pub fn Effort.spend_on_layout(edit self, loop_count: Size) fails OutOfEffort {
  @spend(200 + 4 * loop_count)
}

// Sets aside one of this many equal parts of what's left.
pub fn Effort.split_off(edit self, parts: u64) -> Effort {
  require parts > 0

  claim result.left == old @left / parts and @left + result.left == old @left

  share = @left / parts
  @left -= share
  Effort { left: share }
}

// Sets aside all that's left beyond this many steps.
pub fn Effort.split_beyond(edit self, steps: u64) -> Effort {
  claim @left == min(old @left, steps) and @left + result.left == old @left

  kept = min(@left, steps)
  share = @left - kept
  @left = kept
  Effort { left: share }
}

// Takes back what's left of a part that was set aside.
pub fn Effort.reclaim(edit self, take share: Effort) {
  claim @left == old @left + (old share).left

  @left += share.left
}
