// A session of the game, which answers each line that the player types. It uses no ports.
import ./rules { Rules }

pub type Game { rules: Rules }

pub fn Game.new() -> Game { Game { rules: Rules.new() } }

pub fn Game.answer(edit self, line: Str) -> Text {
  @rules.write(line) catch problem { return problem.message }
  "Your rules, of size {@rules.size()}: {@rules.text()}"
}
