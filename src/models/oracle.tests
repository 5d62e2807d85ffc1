// What `machine.expect_as_modeled` needs of a model, to compare it with the real program.

pub trait Oracle {
  type Month

  // Writes the month's export in a folder with the set's name, and its plan as plan.csv. A month
  // that has to be refused leaves the model as it was.
  prepare(edit self, month: Self.Month, set: Str) -> Run

  check_delivered(edit self, month: Self.Month, set: Str)
}

// The options to add to the command, and how it has to end.
pub data Run { options: List<Text> = [], outcome: Outcome }

pub type Outcome = delivered | refused(words: List<Text>)
