// Helpers for the tests that type lines and read the answers, as a player does.
import ./game { Game }
import ./model { Point }

// The codes of `leaning 3 5 The Thorn:a=^(<b)^a;b=^b` and `upright 1 2 Spike 2:a=^a`.
pub const thorn = "nrswc3tjnztsamzaguqfi2dfebkgq33sny5gcpk6fa6gekk6me5wepk6mk5gk7n5"
pub const spike = "ovyhe2lhnb2camjagiqfg4djnnssamr2me6v4ym24y2hm"

pub fn game_after(lines: [Str]) -> Game {
  var game = Game.new()
  for line in lines { _ = game.answer(line) }
  game
}

// Types the lines into a new game, and returns the answer to the last.
pub fn play(lines: [Str]) -> Text {
  var game = game_after(lines[..lines.size - 1])
  game.answer(lines[lines.size - 1])
}

// Returns the answer to a line that has to leave the game as it was.
pub fn idle_answer(game: Game, line: Str) -> Text {
  var after = copy game
  answer = after.answer(line)
  expect after == game
  answer
}

pub fn drawn(lines: [Str]) -> Text { lines.join("\n") }

// Reads the chart in the text by its rulers, and returns what each cell shows.
pub fn read_chart(text: Str) -> Map<Point, Char> {
  lines = text.lines()
  ruler = lines.find_where(line => line.trim().starts_with("0")) else panic("it has a ruler")
  middle = lines[ruler].find_or_end('0')
  var row = lines[ruler + 1][..2].trim().to_int() else panic("its top row has a number")
  var seen = Map<Point, Char>()
  for line in lines[ruler + 1..] {
    if line == "" { break }
    expect line[..2].trim() == if row > 0 { "{row}" } else { "" }
    for across in 2..line.size { seen[(across - middle, row)] = Char(line[across]) }
    row -= 1
  }

  seen
}
