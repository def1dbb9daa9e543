// The codes that players pass stags on by.
import codec { Base32Options }
import crc
import ./design { Design }
import ./judge { judge }
import ./rules { Rules }
import ./stags { Stag }

const checksum_bytes = 4

pub fn encode(stag: Stag) -> Text {
  habits = stag.habits.text().replace(" ", "")
  text = "{stag.stub.name} {stag.shed_years} {stag.last_year} {stag.name}:{habits}"
  var bytes = copy text.bytes
  bytes.put_be32(crc.crc32(0, text))
  codec.base32_with(bytes, Base32Options { hex: false, padded: false }).lower_ascii()
}

// Returns none for anything that `make` couldn't have printed, capitals aside.
pub fn decode(code: Str) -> Stag? {
  claim if result is some(stag) { judge(stag, stag.habits) is :won }

  bytes = try codec.from_base32(code)
  if bytes.size < checksum_bytes { return none }
  text = try bytes[..bytes.size - checksum_bytes].utf8()
  (words, some(line)) = text.cut(':') else return none
  habits = Rules.parse(line) catch _ { return none }
  design = try Design.parse(words, habits)
  stag = design.stag() catch _ { return none }

  // This refuses a wrong checksum, and every other spelling that the parsers let through.
  if encode(stag) == code.lower_ascii() { stag } else { none }
}
