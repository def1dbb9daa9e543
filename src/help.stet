// What the game says to explain itself.
import ./command { Command }
import ./design { max_last_year, max_name_size }

pub const how_to_play: Str = embed "help.txt"
pub const how_to_make = """
  Type make, upright or leaning, his shed years, a later last year up to {max_last_year},
  and a name of up to {max_name_size} letters, digits and spaces.
  """

// The answer to `help`.
pub const page: Text = "{how_to_play}\n{all_that_can_be_typed()}"

fn all_that_can_be_typed() -> Text {
  var entries: List<Text> = [
    entry("a = ^a", "write a rule, or several with ; between them"),
    entry("a =", "erase a rule"),
    entry("; grow", "end a line of rules with ; grow or ; year N, to try them at once"),
  ]

  for command in Command.all {
    entries.push(entry("{command.name} {command.operand}", command.purpose))
  }

  entries.join("\n")
}

fn entry(usage: Str, purpose: Str) -> Text { "  {usage.pad_end(10)}{purpose}" }
