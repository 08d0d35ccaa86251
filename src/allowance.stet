// The allowance for errors as a team asks for it, and what it means to change it.
import json { Json }
import ./message { GivenInterval, Micros, one_us }
import ./timing { Allowance, ErrorCount }

pub type GivenRecovery = Micros where 0 <= it <= 1_000_000

pub data AllowanceDraft {
  count: ErrorCount,
  interval_us: GivenInterval,
  recovery_us: GivenRecovery,
}

pub AllowanceDraft is Json

// Rounds toward the worse case: errors that are more frequent, and take longer to recover from.
pub fn AllowanceDraft.rounded(self) -> Allowance {
  claim result.count == @count
  claim 0 <= @interval_us.units - result.interval_us * one_us < one_us
  claim 0 <= result.recovery_us * one_us - @recovery_us.units < one_us

  Allowance {
    count: @count,
    interval_us: @interval_us.to_int(:floor),
    recovery_us: @recovery_us.to_int(:ceiling),
  }
}

// Sets or clears the allowance. `before` is the one that the request found.
pub data AllowanceChange { before: Allowance?, after: Allowance? }

// Whether it allows for less in some way, whatever else it tightens.
pub fn AllowanceChange.relaxes(self) -> Bool {
  before = @before else return false
  after = @after else return true
  after.count < before.count
    or after.recovery_us < before.recovery_us
    or after.interval_us > before.interval_us
}
