// A session of the game, which answers each line that the player types. It uses no ports.
import ./judge { judge }
import ./rules { Rules }
import ./stags { Stag, herd }
import ./views

const how_to_play: Str = embed "help.txt"

table Command | purpose: Str {
  grow        | "try your rules, year after year"
  look        | "show the shed pairs and the stars again"
  rules       | "list your rules"
  clear       | "erase all your rules"
  help        | "explain the game"
  quit        | "leave"
}

pub type Game { rules: Rules, pub readonly is_over: Bool }

pub fn Game.new() -> Game { Game { rules: Rules.new(), is_over: false } }

fn Game.stag(self) -> read Stag { herd[0] }

pub fn Game.welcome(self) -> Text {
  "ANTLERS FOR THE SKY\n\n{how_to_play}\n{@look()}\n"
    + "Type a rule, such as a = ^a, and then grow. Type help for the other commands."
}

pub fn Game.answer(edit self, line: Str) -> Text {
  if line.contains("=") { return @write_rules(line) }
  command = Command.from_name(line.trim().lower_ascii())
    else return "That's neither a rule, such as a = ^a, nor a command. Type help to list them."

  match command {
    :grow => @grow()
    :look => @look()
    :rules => @listed_rules()
    :clear => {
      @rules = Rules.new()
      @listed_rules()
    }
    :help => help()
    :quit => {
      @is_over = true
      "The herd moves on."
    }
  }
}

fn help() -> Text {
  var text = "{how_to_play}\n"
  text.add("  a = ^a    write a rule, or several with ; between them\n  a =       erase a rule")
  for command in Command.all { text.add("\n  {command.name.pad_end(10)}{command.purpose}") }
  text
}

fn Game.write_rules(edit self, line: Str) -> Text {
  @rules.write(line) catch problem { return "{problem.message}\nYour rules haven't changed." }
  @listed_rules()
}

fn Game.listed_rules(self) -> Text {
  size = @rules.size()
  allowance = @stag().allowance
  if size == 0 { return "You have no rules. The allowance is {allowance}." }
  warning = if size > allowance { ", which is {size - allowance} too many" } else { "" }
  "{@rules.text()}    (size {size} of {allowance}{warning})"
}

fn Game.look(self) -> Text { views.puzzle(@stag()) }

fn Game.grow(self) -> Text { views.outcome(@stag(), @rules, judge(@stag(), @rules)) }
