// The commands that a player can type.

// `operand` is what the help shows after the command. It's empty if the command takes nothing.
pub table Command | operand: Str | purpose: Str {
  grow            | ""           | "try your rules, year after year"
  year            | "N"          | "show your antlers in year N, with their tips"
  look            | ""           | "show the shed pairs and the stars again"
  rules           | ""           | "list your rules"
  clear           | ""           | "erase all your rules"
  hint            | ""           | "get a hint, and then another"
  herd            | ""           | "list the stags"
  stag            | "N"          | "go to stag N"
  next            | ""           | "go to the next stag that isn't solved"
  wild            | "N"          | "meet wild stag N, from 1 to 9999"
  make            | "..."        | "make a stag from your rules, as in make leaning 3 5 The Thorn"
  meet            | "CODE"       | "meet a stag that somebody made"
  help            | ""           | "explain the game"
  quit            | ""           | "leave"
}

// A command as it was typed, with whatever came after its name.
pub data Request { command: Command, operand: Text? }

// Returns none unless the first word is a command.
pub fn Request.parse(text: Str) -> Request? {
  spaced = text.replace("\t", " ")
  (word, rest) = spaced.trim().cut(' ')
  command = try Command.from_name(word.lower_ascii())
  Request { command, operand: rest.map(words => copy words.trim()) }
}
