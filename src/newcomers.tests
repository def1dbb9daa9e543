// These tests make and meet new stags as a player does, by typing lines.
import ./game { Game }

const thorn = "nrswc3tjnztsamzaguqfi2dfebkgq33sny5gcpk6fa6gekk6me5wepk6mk5gk7n5"

fn game_after(lines: [Str]) -> Game {
  var game = Game.new()
  for line in lines { _ = game.answer(line) }
  game
}

// Returns the answer to a line that has to leave the game as it was.
fn idle_answer(game: Game, line: Str) -> Text {
  var after = copy game
  answer = after.answer(line)
  expect after == game
  answer
}

fn make(rules: Str, words: Str) -> Text { idle_answer(game_after([rules]), "make {words}") }

fn drawn(lines: [Str]) -> Text { lines.join("\n") }

test "make shows the win and the code, even for rules that are over the allowance" {
  expect make("b = ^b; a = ^(<b)^a", "leaning 3 5 The Thorn") == drawn([
    `  **                     **`,
    `   \ *                 * /`,
    `    \| *             * |/`,
    `     \ | *         * | /`,
    `      \| | *     * | |/`,
    `       \ | |     | | /`,
    `        \| |     | |/`,
    `         \ |     | /`,
    `          \|     |/`,
    `           \     /`,
    `            \   /`,
    `          <\.---./>`,
    `            \o o/`,
    `             (_)`,
    "",
    `To meet The Thorn, type:`,
    "meet {thorn}",
  ])
}

test "make spreads seven stars over many tines, and closes up the blanks in a name" {
  game = game_after(["a = ^(<b)^(>b)^a; b = ^c; c = ^a"])
  expect idle_answer(game, "MAKE  Leaning\t3 5  Old   King 2 ") == drawn([
    `  *                                 *`,
    `  -\|                             |/-`,
    `    \                             /`,
    `     \ |                       | /`,
    `    *-\|                       |/-*`,
    `       \  | \| *|     |* |/ |  /`,
    `        \ |  |/ |*   *| \|  | /`,
    `      ---\|  |\ |     | /|  |/---`,
    `          \  | \| / \ |/ |  /`,
    `       *   \ |  |/   \|  | /   *`,
    `      ------\|  |     |  |/------`,
    `      /  \   \  |     |  /   /  \`,
    `       *  \   \ |     | /   /  *`,
    `      ---------\|     |/---------`,
    `      /  /      \     /      \  \`,
    `        *        \   /        *`,
    `               <\.---./>`,
    `                 \o o/`,
    `                  (_)`,
    "",
    `To meet Old King 2, type:`,
    `meet nrswc3tjnztsamzaguqe63deebfws3theazduyj5lyudyyrjlyud4yrjlzqtwyr5lzrtwyz5lzq5peri24`,
  ])
}

test "make takes the rules of the stag that the player is with" {
  game = game_after(["a = ^a", "stag 2", "a = ^(<b)^a; b = ^b"])
  expect idle_answer(game, "make leaning 3 5 The\t Thorn").ends_with(thorn)
}

test "a mistake after make is reported ahead of anything about the habits" {
  rules = each("clear", "a = ^a", "a = <a")
  for words in [
    "",
    "sideways 1 2 Spike",
    "upright 0 2 Spike",
    "upright 2 2 Spike",
    "upright 2 9 Spike",
    "upright 1 2",
    "upright 1 2 Spike!",
    "upright 7 8 {"n".repeat(31)}",
    "upright 1 2 Spike; a = ^a",
    "= ^a",
  ] {
    expect make(rules, words) == drawn([
      `Type make, upright or leaning, his shed years, a later last year up to 8,`,
      `and a name of up to 30 letters, digits and spaces.`,
    ])
  }
}

test "make takes a name, a size and a height that are at their limits" {
  expect make("a = ^a", "upright 7 8 {"n".repeat(30)}").ends_with(
    "\nmeet ovyhe2lhnb2canzahaqg43tonzxg43tonzxg43tonzxg43tonzxg43tonzxg43tonzxduyj5lzq3okfwl4"
  )
  expect make("a = ^a; z = {"^".repeat(28)}", "upright 1 2 Spike").ends_with(
    "\nmeet ovyhe2lhnb2camjagiqfg4djnnstuyj5lzqtw6r5lzpf4xs6lzpf4xs6lzpf4xs6lzpf4xs6lzpf4xs6lzpf4k7ho3vq"
  )
  expect make("a = ^^^^^a", "upright 6 7 Tall")
    .ends_with("\nmeet ovyhe2lhnb2canrag4qfiylmnq5gcpk6lzpf4xtbitlhfoi")
}

test "make says why habits make no stag" {
  for rules in ["clear", "a = ^a; y = ^; z = {"^".repeat(28)}"] {
    expect make(rules, "upright 1 2 Spike") == "His habits need a size from 1 to 30."
  }

  leaves = "goes wrong: he leaves the sky, rows and columns 1 to 36."
  expect make("a = ^^^^^a", "upright 1 8 Tall") == "Year 8 {leaves}"
  expect make("a = >a", "leaning 1 8 Curl") == "Year 2 {leaves}"
  expect make("a = ^b; b = ^", "upright 2 4 Short") == "He grows nothing after year 2."
}

test "a year that both crosses and leaves the sky gets the report of a crossing" {
  expect make("a = (>>>)<^; b = ^", "upright 1 2 Both") == drawn([
    `Year 1 goes wrong: the two antlers meet at row 3, column 0, marked X.`,
    "",
    `                     X`,
    `         a       -\ / \ /-`,
    `     |   |      /  |   |  \`,
    `   <\.---./>     <\.---./>`,
    `     \o o/         \o o/`,
    `      (_)           (_)`,
    `  your year 0   your year 1`,
  ])
}

test "make reports a crossing as grow does, from the new stag's stub" {
  rules = "a = ^^(<<b)^a; b = ^b"
  expect make(rules, "leaning 1 8 A") == idle_answer(game_after(["stag 9", rules]), "grow")
  expect make("a = ^(<b)^(>b)^a; b = ^c; c = ^a", "leaning 3 8 Old King")
    .starts_with("Year 6 goes wrong: the two antlers meet at row 9, column 0, marked X.")
}
