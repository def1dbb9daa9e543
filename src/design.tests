import ./judge { judge }
import ./model { Draft, Made }
import ./stags { herd }

fn designed(words: Str, line: Str) -> Design {
  Design.parse(words, Rules.parse(line)) else panic("the words are good")
}

test "a design's words may have capitals and runs of spaces, and the name keeps its capitals" {
  expect designed(" LeaNing  03 +5  Old   King 2 ", "")
    == Design { stub: :leaning, shed_years: 3, last_year: 5, name: "Old King 2", habits: Rules() }

  // A name is measured once its spaces have been closed up.
  expect designed("upright 7 8 {"n".repeat(28)}     7", "").name == "{"n".repeat(28)} 7"
}

test "each mistake in a design's words is refused" {
  for words in ["", "upright", "upright 1 2", "upright 1 2 ", "sideways 1 2 A", "upright 1 A B"] {
    expect Design.parse(words, Rules()) is none
  }

  for years in ["0 2", "-1 2", "2 2", "3 2", "2 9", "1.0 2", "1 99999999999999999999"] {
    expect Design.parse("upright {years} Spike", Rules()) is none
  }

  for name in ["Spike!", "a:b", "a=b", "Zoë", "a\u{A0}b", "a\rb", "n".repeat(31)] {
    expect Design.parse("upright 1 2 {name}", Rules()) is none
  }
}

fn outcome(design: Design) -> Made {
  stag = design.stag() catch flaw {
    return match flaw {
      :wrong_size => :wrong_size
      :crosses(year) => :crosses(year)
      :leaves_the_sky(year) => :leaves(year)
      :grows_nothing => :grows_nothing
    }
  }

  expect judge(stag, design.habits) == :won and stag.allowance == design.habits.size()
  :stars(stag.stars.map(star => (Int(star.column), Int(star.row))))
}

test "the stars are on the ends of tines that grew after the shed years" {
  expect outcome(designed("leaning 3 5 The Thorn", "a = ^(<b)^a; b = ^b"))
    == :stars([(3, 7), (5, 8), (7, 9), (9, 10), (11, 11), (12, 11)])
  expect outcome(designed("leaning 3 4 Comb", "a = ^(<)^a")) == :stars([(9, 9), (10, 9)])
}

test "a tip that a fork grows on from has no star" {
  expect outcome(designed("upright 1 2 Hook", "a = ^b; b = ^(>)c")) == :stars([(3, 4)])
}

test "habits may have a size from 1 to 30, which is tested before their growth" {
  expect outcome(designed("upright 1 2 A", "")) == :wrong_size
  expect outcome(designed("upright 1 2 A", "a = ^")) == :grows_nothing
  expect outcome(designed("upright 1 2 A", "a = ^a; z = {"^".repeat(28)}")) == :stars([(2, 3)])
  expect outcome(designed("upright 1 2 A", "a = <a; z = {"^".repeat(29)}")) == :wrong_size
}

test "the sky has rows and columns 1 to 36" {
  expect outcome(designed("upright 6 7 Tall", "a = ^^^^^a")) == :stars([(2, 36)])
  expect outcome(designed("upright 5 6 Tall", "a = ^^^^^^a")) == :leaves(6)
  expect outcome(designed("leaning 6 7 Wide", "a = >^^^b; b = ^^^^^b")) == :stars([(36, 1)])
  expect outcome(designed("leaning 6 7 Wide", "a = >^^^^b; b = ^^^^^b")) == :leaves(7)
  expect outcome(designed("leaning 1 2 Low", "a = >>")) == :leaves(1)
}

test "the earliest bad year is named, and a crossing comes first within it" {
  expect outcome(designed("leaning 1 8 Curl", "a = >a")) == :leaves(2)
  expect outcome(designed("upright 1 2 Both", "a = (>>>)<^")) == :crosses(1)
}

test "he has to grow bone after his shed years, and needn't before" {
  expect outcome(designed("upright 2 4 Short", each("a = ^b; b = ^", "a = a", "b = ^b")))
    == :grows_nothing
  expect outcome(designed("upright 1 8 Late", "a = b; b = ^")) == :stars([(2, 2)])
}

fn expect_same_as_model(stub: Stub, bodies: [Text]) {
  habits = Rules.parse(model.line_of(bodies))
  for last_year in 2..=8 {
    for shed_years in 1..last_year {
      expect outcome(Design { stub, shed_years, last_year, name: "A", habits })
        == model.made(stub is :leaning, bodies, shed_years, last_year)
    }
  }
}

test "the first ten stags' habits get the model's stars or refusal, for any stub and years" {
  expect_same_as_model(each(Stub.all), model.bodies_of(herd[each(0..herd.size)].habits.text()))
}

test "generated habits do too" (stub: Stub, drafts: [Draft; 3]) {
  expect_same_as_model(stub, drafts.map(draft => draft.body()))
}
