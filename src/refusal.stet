// Why a line wasn't carried out. Whatever refuses a rule or a command fails with a Refusal.

// A refusal that's about the rules holds facts and not words, since those rules may be taken back.
pub type Refusal = because(reason: Text) | over_allowance(size: Int, allowance: Int)

pub fn Refusal.for_command(take self) -> Text {
  match take self {
    :because(reason) => reason
    :over_allowance(_, _) => "Your rules are over the allowance. Shorten them first, or type grow."
  }
}

pub fn Refusal.for_line_of_rules(self) -> Text {
  with_rules_unchanged(match self {
    :because(reason) => reason
    :over_allowance(size, allowance) =>
      "With this line your rules would have size {size}, and the allowance is {allowance}.\n"
        + "Shorten them, or end the line with ; grow."
  })
}

pub fn with_rules_unchanged(reason: Str) -> Text { "{reason}\nYour rules haven't changed." }
