// Finds the number of each member's option, for every call that takes assignments.

part of plan

// A member is on an option that has no weight on either side, so the plan says nothing about them.
pub data UnknownOption { member: Size }

pub UnknownOption is Shown {
  fn text(self) -> Text {
    "member {@member} is on an option with no old weight and no new weight"
  }
}

fn Plan.number_of(self, option: Option) -> Size? {
  claim (result is not none) == @knows(option)
  claim if result is some(number) { number < @shares.size and @shares.key_at(number) == option }

  @shares.position(option)
}

// An option's number, or -1 if the plan hasn't got it.
spec fn Plan.number(self, option: Option) -> Int { @shares.position(option) else -1 }

// The option has a weight on at least one side.
pub spec fn Plan.knows(self, option: Option) -> Bool {
  share_of(@shares, option).before > 0 or share_of(@shares, option).after > 0
}

spec fn Plan.is_first_unknown(self, assignments: [Option], member: Int) -> Bool {
  0 <= member < assignments.size
    and not @knows(assignments[member])
    and every earlier in assignments[..member] { @knows(earlier) }
}
