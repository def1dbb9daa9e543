import ./judge { judge }
import ./stags { herd }

fn shown(number: Int, line: Str) -> Text {
  stag = herd[number - 1]
  rules = Rules.parse(line)
  outcome(stag, rules, judge(stag, rules))
}

fn drawn(lines: [Str]) -> Text { lines.join("\n") }

test "every puzzle and every victory is whole, and fits the page" {
  stag = herd[each(0..herd.size)]
  for text in [puzzle(stag), outcome(stag, stag.habits, :won)] {
    expect text.count("*") == 2 * stag.stars.size
    expect text.lines().all(line => line.size < 80) and not text.contains("out of the picture")
  }
}

test "a mismatch shows the tips that grew it, the cells that differ and the shed pair" {
  expect shown(2, "a = (<>)^^a") == drawn([
    `Year 1 goes wrong: that isn't the pair that he shed.`,
    "",
    `                        ?      |     |`,
    `                 \\     !/    \|     |/`,
    `          a       \|   #/      \     /`,
    `     \   /         \   /        \   /`,
    `   <\.---./>     <\.---./>    <\.---./>`,
    `     \o o/         \o o/        \o o/`,
    `      (_)           (_)          (_)`,
    `  your year 0   your year 1   his year 1`,
    "",
    `On the right antler:`,
    `  ?  1 cell missing`,
    `  #  1 cell too many`,
    `  !  1 cell at the wrong slant`,
  ])
}

test "a mismatch names only the kinds of difference that it has" {
  expect shown(1, "a = ^^").ends_with("On the right antler:\n  ?  2 cells missing")
  expect shown(1, "a = ^^^a").ends_with("On the right antler:\n  #  1 cell too many")
  expect shown(2, "a = ^(<>)^a").contains("\n  ?  1 cell missing\n  #  1 cell too many")
}

test "a crossing is marked and placed" {
  expect shown(1, "a = ^(<^^)a")
    .starts_with("Year 1 goes wrong: the two antlers meet at row 4, column 0, marked X.")

  text = shown(1, "a = ^(>)>a")
  expect text.starts_with("Year 1 goes wrong: tines cross at row 3, column 3, marked X.")
  expect text.contains("X     X")
}

test "missed stars are marked and listed, and the others are held" {
  text = shown(8, "a = ^(<b)>^<a; b = ^b")
  expect text.starts_with("Year 5 goes wrong: every shed pair matches")
  expect text.count("*") == 2 and text.ends_with("  ?  row 8, column 6\n  ?  row 8, column 8")
}

expect shown(1, "a = ^^a; b = ^^").contains("their size is 5 and the allowance is 3.")
