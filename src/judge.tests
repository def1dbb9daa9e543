import ./model { Draft }
import ./stags { herd }

fn verdict(name: Str, line: Str) -> Verdict {
  stag = herd.first_where(stag => stag.name == name) else panic("no such stag")
  judge(stag, Rules.parse(line))
}

test "every stag is solved by his own habits, and none by no rules" {
  stag = herd[each(0..herd.size)]
  expect judge(stag, stag.habits) == :won
  expect judge(stag, Rules.new()) == :wrong(1, :mismatched)
}

test "no star is already touched by a shed pair" {
  stag = herd[each(0..herd.size)]
  expect untouched_stars(stag, stag.shed(stag.shed_years)) == stag.stars
}

test "rules that aren't the stag's own win too" {
  expect verdict("The Comb", "a = ^(^a)<^") == :won
  expect verdict("The Harp", "a = ^(<z)^a; z = ^z; q = <") == :won
  expect verdict("The Late Bloomer", "a = ^(<b)>^<a; b = ^c; c = ^d; d = (>)<") == :won
}

test "antlers may differ from the stag's own after the shed years, and grow past a star" {
  rules = Rules.parse("a = ^^b; b = ^^c; c = ^^(>)^c")
  expect judge(Stag { ..herd[0], allowance: 11 }, rules) == :won
  expect judge(Stag { ..herd[0], allowance: 10 }, rules) == :too_long
}

test "the earliest wrong year is the one reported" {
  expect verdict("The Harp", "a = ^(>b)^a; b = <<<<<<<<") == :wrong(1, :mismatched)
  expect verdict("The Harp", "a = ^(<)^a") == :wrong(2, :mismatched)
  expect verdict("The Harp", "a = ^(<b)^a; b = ^") == :wrong(3, :mismatched)
  expect verdict("The Harp", "a = ^(<b)^a; b = <^^") == :wrong(2, :crossed)
}

test "the right cell with the wrong slant is a mismatch" {
  // Both fill the same three cells, but reach the top one from different sides.
  stag = Stag { ..herd[1], habits: Rules.parse("a = (<>)^") }
  expect judge(stag, Rules.parse("a = (<)^<")) == :wrong(1, :mismatched)
}

test "one symbol over the allowance doesn't win" {
  expect verdict("The Pricket", "a = ^^a; b = ^") == :too_long
  expect verdict("The Pricket", "a = ^^b; b = ^^c; c = ^^^^") == :too_long
  expect verdict("The Pricket", "a = ^^b; b = ^^^") == :wrong(2, :mismatched)
}

test "the last stags need more than their shed pairs show" {
  expect verdict("The Late Bloomer", "a = ^(<b)>^<a; b = ^b") == :wrong(5, :missed_stars)
  expect verdict("The Near Miss", "a = ^^(<<b)^a; b = ^b") == :wrong(4, :crossed)
  expect verdict("The Near Miss", "a = ^^(<<b)^a; b = ^c; c = ^") == :wrong(5, :missed_stars)
  expect verdict("The Monarch", "a = ^(<b)^(>b)^a; b = ^c; c = ^") == :wrong(5, :missed_stars)
}

fn verdict_by_model(stag: Stag, bodies: [Text]) -> Verdict {
  leans = stag.stub is :leaning
  size = model.size_of(bodies)
  for year in 1..=stag.last_year {
    if year == stag.shed_years + 1 and size > stag.allowance { return :too_long }
    lines = model.lines_in_year(leans, bodies, year)
    if model.has_crossing(lines) { return :wrong(year, :crossed) }

    drawn = model.drawing(lines)
    shed = model.drawing(model.lines_in_year(leans, model.bodies_of(stag.habits.text()), year))
    if year <= stag.shed_years and drawn != shed { return :wrong(year, :mismatched) }
    if year == stag.last_year and not stag.stars.all(star => drawn.has((star.column, star.row))) {
      return :wrong(year, :missed_stars)
    }
  }

  :won
}

type RuleIndex = Int where 0 <= it <= 3

// Rules drawn from nothing would nearly all fail in year 1, so these differ from the secret in one.
test "near misses get the model's verdict" (changed: RuleIndex, draft: Draft) {
  for stag in herd {
    var bodies = model.bodies_of(stag.habits.text())
    bodies[changed] = draft.body()
    expect judge(stag, Rules.parse(model.line_of(bodies))) == verdict_by_model(stag, bodies)
  }
}
