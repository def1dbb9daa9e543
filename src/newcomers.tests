// These tests make and meet new stags as a player does, by typing lines.
import ./game { Game }
import ./player { drawn, game_after, idle_answer, spike, thorn }
import ./stags { herd }
import ./wild

fn make(rules: Str, words: Str) -> Text { idle_answer(game_after([rules]), "make {words}") }

test "make shows the win and the code, even for rules that are over the allowance" {
  expect make("b = ^b; a = ^(<b)^a", "leaning 3 5 The Thorn") == drawn([
    `  **                     **`,
    `   \ *                 * /`,
    `    \| *             * |/`,
    `     \ | *         * | /`,
    `      \| | *     * | |/`,
    `       \ | |     | | /`,
    `        \| |     | |/`,
    `         \ |     | /`,
    `          \|     |/`,
    `           \     /`,
    `            \   /`,
    `          <\.---./>`,
    `            \o o/`,
    `             (_)`,
    "",
    `To meet The Thorn, type:`,
    "meet {thorn}",
  ])
}

test "make spreads seven stars over many tines, and closes up the blanks in a name" {
  game = game_after(["a = ^(<b)^(>b)^a; b = ^c; c = ^a"])
  expect idle_answer(game, "MAKE  Leaning\t3 5  Old   King 2 ") == drawn([
    `  *                                 *`,
    `  -\|                             |/-`,
    `    \                             /`,
    `     \ |                       | /`,
    `    *-\|                       |/-*`,
    `       \  | \| *|     |* |/ |  /`,
    `        \ |  |/ |*   *| \|  | /`,
    `      ---\|  |\ |     | /|  |/---`,
    `          \  | \| / \ |/ |  /`,
    `       *   \ |  |/   \|  | /   *`,
    `      ------\|  |     |  |/------`,
    `      /  \   \  |     |  /   /  \`,
    `       *  \   \ |     | /   /  *`,
    `      ---------\|     |/---------`,
    `      /  /      \     /      \  \`,
    `        *        \   /        *`,
    `               <\.---./>`,
    `                 \o o/`,
    `                  (_)`,
    "",
    `To meet Old King 2, type:`,
    `meet nrswc3tjnztsamzaguqe63deebfws3theazduyj5lyudyyrjlyud4yrjlzqtwyr5lzrtwyz5lzq5peri24`,
  ])
}

test "make takes the rules of the stag that the player is with" {
  game = game_after(["a = ^a", "stag 2", "a = ^(<b)^a; b = ^b"])
  expect idle_answer(game, "make leaning 3 5 The\t Thorn").ends_with(thorn)
}

test "a mistake after make is reported ahead of anything about the habits" {
  rules = each("clear", "a = ^a", "a = <a")
  for words in [
    "",
    "sideways 1 2 Spike",
    "upright 0 2 Spike",
    "upright 2 2 Spike",
    "upright 2 9 Spike",
    "upright 1 2",
    "upright 1 2 Spike!",
    "upright 7 8 {"n".repeat(31)}",
    "upright 1 2 Spike; a = ^a",
    "= ^a",
  ] {
    expect make(rules, words) == drawn([
      `Type make, upright or leaning, his shed years, a later last year up to 8,`,
      `and a name of up to 30 letters, digits and spaces.`,
    ])
  }
}

test "make takes a name, a size and a height that are at their limits" {
  expect make("a = ^a", "upright 7 8 {"n".repeat(30)}").ends_with(
    "\nmeet ovyhe2lhnb2canzahaqg43tonzxg43tonzxg43tonzxg43tonzxg43tonzxg43tonzxduyj5lzq3okfwl4"
  )
  expect make("a = ^a; z = {"^".repeat(28)}", "upright 1 2 Spike").ends_with(
    "\nmeet ovyhe2lhnb2camjagiqfg4djnnstuyj5lzqtw6r5lzpf4xs6lzpf4xs6lzpf4xs6lzpf4xs6lzpf4xs6lzpf4k7ho3vq"
  )
  expect make("a = ^^^^^a", "upright 6 7 Tall")
    .ends_with("\nmeet ovyhe2lhnb2canrag4qfiylmnq5gcpk6lzpf4xtbitlhfoi")
}

test "make says why habits make no stag" {
  for rules in ["clear", "a = ^a; y = ^; z = {"^".repeat(28)}"] {
    expect make(rules, "upright 1 2 Spike") == "His habits need a size from 1 to 30."
  }

  leaves = "goes wrong: he leaves the sky, rows and columns 1 to 36."
  expect make("a = ^^^^^a", "upright 1 8 Tall") == "Year 8 {leaves}"
  expect make("a = >a", "leaning 1 8 Curl") == "Year 2 {leaves}"
  expect make("a = ^b; b = ^", "upright 2 4 Short") == "He grows nothing after year 2."
}

test "a year that both crosses and leaves the sky gets the report of a crossing" {
  expect make("a = (>>>)<^; b = ^", "upright 1 2 Both") == drawn([
    `Year 1 goes wrong: the two antlers meet at row 3, column 0, marked X.`,
    "",
    `                     X`,
    `         a       -\ / \ /-`,
    `     |   |      /  |   |  \`,
    `   <\.---./>     <\.---./>`,
    `     \o o/         \o o/`,
    `      (_)           (_)`,
    `  your year 0   your year 1`,
  ])
}

test "make reports a crossing as grow does, from the new stag's stub" {
  rules = "a = ^^(<<b)^a; b = ^b"
  expect make(rules, "leaning 1 8 A") == idle_answer(game_after(["stag 9", rules]), "grow")
  expect make("a = ^(<b)^(>b)^a; b = ^c; c = ^a", "leaning 3 8 Old King")
    .starts_with("Year 6 goes wrong: the two antlers meet at row 9, column 0, marked X.")
}

test "meet adds a stag to the end of the herd, and goes to him" {
  var game = game_after(["a = ^", "meet {thorn}", "a = ^"])
  expect game.answer("meet {spike}") == drawn([
    `--- Stag 12 of 12: Spike 2 ---`,
    "",
    `He came in from the forest, and keeps his habits to himself.`,
    `These are the pairs that he has shed:`,
    "",
    `                |   |`,
    `    |   |       |   |`,
    `  <\.---./>   <\.---./>`,
    `    \o o/       \o o/`,
    `     (_)         (_)`,
    `  his stubs    year 1`,
    "",
    `Here's his last pair under the stars, which he has to touch by year 2:`,
    "",
    `        0`,
    ` 3    * . *`,
    ` 2    | . |`,
    ` 1    | . |`,
    `    <\.---./>`,
    `      \o o/`,
    `       (_)`,
    "",
    `Your rules may have 2 strokes and tips in all.`,
  ])

  expect game.answer("rules") == "You have no rules. The allowance is 2."
  expect idle_answer(game, "hint") == "He has no hints."
  expect game.answer("herd").ends_with("\n  10  The Monarch\n  11  The Thorn\n> 12  Spike 2")
  expect game.answer("stag 13") == "Type stag and a number from 1 to 12."
  expect game.answer("stag 11").starts_with("--- Stag 11 of 12: The Thorn ---")
}

test "a new stag is played like the others, and keeps his progress when he's met again" {
  var game = game_after(["meet {thorn}"])
  look = game.answer("look")
  expect game.answer("a = ^(<b)^a") == "a = ^(<b)^a    (size 5 of 7)"
  expect game.answer("grow").starts_with("Year 2 goes wrong: that isn't the pair that he shed.")

  listed = game.answer("b = ^b")
  expect game.answer("year 4").contains("\n11  ??          .    .    .??\n")
  expect game.answer("year 6") == "Type year and a number from 0 to 5."

  (picture, _) = game.answer("make leaning 3 5 The Thorn").cut_text("\n\n")
  ending = "Year 5. The Thorn lifts his head, and holds up every star."
  expect game.answer("grow") == "{picture}\n\n{ending}\nType next to meet another stag."
  expect game.answer("next").starts_with("--- Stag 1 of 11: The Pricket ---")
  expect game.answer("MEET\t{thorn.upper_ascii()}") == "{look}\n{listed}"
  expect game.answer("herd").ends_with("The Monarch\n> 11  The Thorn  * solved")
}

test "what isn't a code is refused, and changes nothing" {
  game = game_after(["meet {spike}", "stag 2", "a = ^^a", "hint"])
  for text in [
    "",
    "hello",
    thorn[..thorn.size - 1],
    thorn.replace("fi2d", "fa2d"),
    "{thorn} now",
    "{spike}===",
    "ovyhe2lhnb2camjagmqew3tpoq5gcpj4mes6kgix",                          // His antlers meet.
    "ovyhe2lhnb2camjaheqfg4djnnstuyj5lzq6ykb7ji",                        // His last year is 9.
    "nrswc3tjnztsamzaguqfi2dfebkgq33sny5gepk6mi5wcpk6fa6gekk6mherfxgc",  // b comes before a.
  ] {
    expect idle_answer(game, "meet {text}") == "That isn't a stag's code."
  }
}

// Makes a stag in somebody else's game, and returns the line that meets him.
fn meeting(rules: Str, words: Str) -> Text {
  make(rules, words).lines().last() else panic("every line gets an answer")
}

test "stags with different codes are different stags, however alike they are" {
  game = game_after([
    meeting("a = ^^a", "upright 2 4 The Pricket"),
    meeting("a = ^^a", "upright 2 4 the pricket"),
    meeting("a = ^(^a)", "upright 2 4 The Pricket"),
    meeting("a = ^^a", "upright 1 4 The Pricket"),
    meeting("A=^ ^A", "UPRIGHT 02 4 The  Pricket"),
  ])

  expect idle_answer(game, "look").starts_with("--- Stag 11 of 14: The Pricket ---")
}

test "the story doesn't end until the new stags are solved too" {
  finale = "The whole herd stands under the sky, and not one star is left to fall."
  var game = game_after(["meet {spike}"])
  for stag in herd {
    for line in ["next", stag.habits.text()] { _ = game.answer(line) }
    expect game.answer("grow").ends_with("Type next to meet another stag.")
  }

  expect game.answer("next").starts_with("--- Stag 11 of 11: Spike 2 ---")
  _ = game.answer("a = ^a")
  expect game.answer("grow").ends_with(finale) and game.answer("next") == finale

  _ = game.answer("meet {thorn}")
  expect game.answer("next").starts_with("--- Stag 12 of 12: The Thorn ---")
}

test "a hundredth stag is refused, and a full herd's own can still be met" {
  var game = Game.new()
  for number in 11..=99 {
    expect game.answer(meeting("a = ^a", "upright 1 2 S{number}"))
      .starts_with("--- Stag {number} of {number}: S{number} ---")
  }

  expect idle_answer(game, meeting("a = ^a", "upright 1 2 S100")) == "The herd is full."
  expect idle_answer(game, "wild 1") == "The herd is full."
  expect idle_answer(game, "meet hello") == "That isn't a stag's code."
  expect game.answer(meeting("a = ^a", "upright 1 2 S11")).starts_with("--- Stag 11 of 99: S11 ---")
  expect game.answer("herd").ends_with("\n  98  S98\n  99  S99")
}

test "wild meets the same stag as his code does, whoever made it" {
  number = each(1, 7, 9999)
  stag = wild.stag(number) else panic("the number is in range")
  words = "{stag.stub.name} {stag.shed_years} {stag.last_year} Wild {number}"
  by_code = meeting(stag.habits.text(), words)

  var game = Game.new()
  expect game.answer("wild {number}").starts_with("--- Stag 11 of 11: Wild {number} ---")
  expect game == game_after([by_code])

  _ = game.answer(stag.habits.text())
  expect game.answer("grow").contains("holds up every star")
  expect idle_answer(game, "WILD\t00{number}") == idle_answer(game, by_code)
}

test "a wild stag may have a habit that only his stars settle" {
  var game = game_after(["wild 110"])
  missed = game.answer("a = ^^(>b)(<c)a; b = ^c; c = ^; grow")
  expect missed.contains("Year 5 goes wrong: every shed pair matches")
  expect missed.ends_with("On the right antler:\n  ?  row 3, column 9\n  ?  row 5, column 10")
  expect idle_answer(game, "hint") == "He has no hints."
  expect game.answer("b = ^b; grow").contains("Year 5. Wild 110 lifts his head")

  _ = game.answer("stag 1")
  arrival = game.answer("wild +0110")
  expect arrival.ends_with("\na = ^^(>b)(<c)a; b = ^b; c = ^    (size 10 of 10)")

  code = "nrswc3tjnztsamzaguqfo2lmmqqdcmjqhjqt2xs6fa7gekjihrrssyj3mi6v4yr3mm6v53pitasq"
  expect idle_answer(game, "meet {code}") == arrival
  expect game.answer("herd").ends_with("The Monarch\n> 11  Wild 110  * solved")
}

test "a wild stag's number has to be in range" {
  game = game_after(["wild 2", "a = ^^a"])
  for text in ["", "0", "-1", "10000", "deer", "1 2", "= 1", "99999999999999999999"] {
    expect idle_answer(game, "wild {text}") == "Type wild and a number from 1 to 9999."
  }
}
