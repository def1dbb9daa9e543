// Rules that compare several calls on a Game. Only the prover uses this file.
part of game

// Once a line is split, it does just what its rules and then its command would do, and it's refused
// exactly when one of them would be.
pub fn is_like_two_lines(game: Game, line: Str) -> Bool {
  claim result

  :rules_and_command(written, request) = Line.parse(line) else return true
  var one = copy game, two = copy game
  answer: Text? = one.write_and_try(written, request) catch _ { none }
  two.attempts[two.current].rules.write(written) catch _ { return answer is none }
  listed = two.listed_rules()
  shown = two.carry_out(request) catch _ { return answer is none }
  answer == "{listed}\n\n{shown}" and one == two
}
