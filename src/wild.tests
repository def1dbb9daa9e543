import crc
import ./code
import ./judge { judge }
import ./model { Line }

fn found(number: Int) -> Stag { stag(number) else panic("the search finds every wild stag") }

fn last_shed_lines(wild: Stag) -> List<Line> {
  model.lines_in_year(wild.stub is :leaning, model.bodies_of(wild.habits.text()), wild.shed_years)
}

expect stag(0) is none and stag(10000) is none

// These are the rules that NOTES.md gives for a wild stag.
fn expect_fit_to_be_wild(wild: Stag) {
  expect code.decode(code.encode(wild)) == wild and judge(wild, wild.habits) == :won
  expect wild.shed_years is 3 | 4 and wild.stars.size >= 3 and wild.allowance <= 14

  listed = wild.habits.text()
  expect 2 <= listed.count("=") <= 4

  // A rule is used in a year if the year before left one of its tips.
  bodies = model.bodies_of(listed)
  early_words = List.filled_by(wild.shed_years - 1, year => model.word_in_year(bodies, year))
  for rule in listed.split_text("; ") { expect early_words.join("").contains(rule[..1]) }

  lines = last_shed_lines(wild)
  expect lines.all(line => line.to.1 >= line.from.1) and lines.any(line => line.to.1 >= 6)
  expect lines.count(line => lines.all(other => other.from != line.to)) >= 3
}

// The CRC-32 of each thousand stags' codes. If one changes, somebody's Wild N is a different stag.
const checksums: List<u32> = [
  0x7eb5b082, 0x384073b1, 0xdd359f08, 0x8c670ee6, 0x3ca59e5b, 0xec4166be, 0xb34037e6, 0x80b5c008,
  0x7ef66b7b, 0xa85a01ed,
]

test "every wild stag keeps to the rules in NOTES.md, and is the stag that he's always been" {
  set_time_limit(120s)
  thousand = each(0..10)
  var checksum: u32 = 0
  for number in 1000 * thousand + 1..=min(1000 * thousand + 1000, 9999) {
    wild = found(number)
    expect wild.name == "Wild {number}"
    expect_fit_to_be_wild(wild)
    checksum = crc.crc32(checksum, code.encode(wild))
  }

  expect checksum == checksums[thousand]
}

test "the first 1000 have at least 900 different last shed pairs" {
  set_time_limit(120s)
  pairs = List.filled_by(1000, index => {
    model.drawing(last_shed_lines(found(index + 1))).map((point, mark) => (point, mark)).sorted()
  })

  expect Set.of(pairs).size >= 900
}
