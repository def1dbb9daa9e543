// A session of the game, which answers each line that the player types. It uses no ports.
import ./judge { judge }
import ./rules { Rules }
import ./stags { herd }
import ./views

pub type Game { rules: Rules }

pub fn Game.new() -> Game { Game { rules: Rules.new() } }

pub fn Game.answer(edit self, line: Str) -> Text {
  stag = herd[0]
  if line == "look" { return views.puzzle(stag) }
  if line == "grow" { return views.outcome(stag, @rules, judge(stag, @rules)) }
  @rules.write(line) catch problem { return problem.message }
  "Your rules, of size {@rules.size()}: {@rules.text()}"
}
