import ./growth { Stub }
import ./model { Draft }
import ./player { spike, thorn }

fn made(words: Str, line: Str) -> Stag {
  (Design.parse(words, Rules.parse(line)) else panic("the words are good")).stag()
}

// Gives any bytes a good checksum, as a forger would.
fn forged(text: [u8]) -> Text {
  codec.base32(concat([text, crc.crc32(0, text).be_bytes()])).lower_ascii().replace("=", "")
}

test "known codes are written as they've always been, and read in either case" {
  (code, stag) = each(
    (thorn, made("leaning 3 5 The Thorn", "b = ^b; a = ^(<b)^a")),
    (spike, made("upright 1 2 Spike 2", "a = ^a")),
  )

  expect encode(stag) == code
  expect decode(code) == stag and decode(code.upper_ascii()) == stag
}

test "a code with one character changed, lost or added is refused" {
  code = each(thorn, spike)
  for at in 0..code.size {
    expect decode(code[..at]) is none and decode(code[..at] + code[at + 1..]) is none
    for char in "abcdefghijklmnopqrstuvwxyz0123456789= ".chars {
      changed = "{code[..at]}{char}{code[at + 1..]}"
      expect changed == code or decode(changed) is none
      expect decode("{code[..at + 1]}{char}{code[at + 1..]}") is none
    }
  }
}

expect decode("{spike}===") is none

test "a good checksum doesn't save a text that make would have spelled differently" {
  expect decode(forged("upright 1 2 A b:a=^a;b=^")) == made("upright 1 2 A b", "a = ^a; b = ^")

  for words in [
    "Upright 1 2 A b",
    " upright 1 2 A b",
    "upright 01 2 A b",
    "upright 1 +2 A b",
    "upright 1 2 A  b",
    "upright 1 2 A\tb",
    "upright 1 2 A b ",
  ] {
    expect decode(forged("{words}:a=^a;b=^")) is none
  }

  for line in ["b=^;a=^a", "a=^a; b=^", "a=^A;b=^", "a=^a;b=^;", "a=^a;b=^;c=", "a=<;a=^a;b=^"] {
    expect decode(forged("upright 1 2 A b:{line}")) is none
  }
}

test "nor does it save a stag that make would have refused" {
  for text in [
    "",
    "upright 1 2 A",
    "upright 1 2 :a=^a",
    "upright 1 2 \u{1B}c:a=^a",
    "upright 1 2 {"n".repeat(31)}:a=^a",
    "upright 1 9 A:a=^a",
    "upright 1 2 A:",
    "upright 1 2 A:a=(^a",
    "upright 1 2 A:a=^a;z={"^".repeat(29)}",
    "upright 1 3 A:a=<a",
    "upright 1 8 A:a=^^^^^a",
    "upright 1 2 A:a=^",
  ] {
    expect decode(forged(text)) is none
  }

  expect decode(forged([255, ':'])) is none
}

test "a code with as many rules and forks as the size allows fits on a line, and is read back" {
  unused = "bcdefghijklmnopqrstuvwxyz".char_list().map(kind => "{kind} = (^)").join(";")
  stag = made("upright 1 8 {"N".repeat(30)}", "a = (^(^(^(^a)))); {unused}")
  expect stag.allowance == 30 and "meet {encode(stag)}".size <= 1000
  expect decode(encode(stag)) == stag
}

test "a code is taken just if the model makes its stag, and gives exactly him" (
  stub: Stub,
  drafts: [Draft; 3],
  number: u32,
) {
  bodies = drafts.map(draft => draft.body())
  var rules = List<Text>()
  for index, kind in ["a", "b", "c"] {
    if bodies[index] != "" { rules.push("{kind}={bodies[index]}") }
  }

  for (shed_years, last_year) in [(1, 2), (2, 3), (1, 4), (3, 5), (7, 8)] {
    words = "{stub.name} {shed_years} {last_year} {number} Old king"
    code = forged("{words}:{rules.join(";")}")
    if model.made(stub is :leaning, bodies, shed_years, last_year) is :stars(_) {
      stag = made(words, rules.reversed().join(";"))
      expect encode(stag) == code and decode(code) == stag
    } else {
      expect decode(code) is none
    }
  }
}
