// The puzzles.
import ./antler { Antler }
import ./grid { Cell, Coordinate }
import ./growth { Stub, grow }
import ./rules { Rules }

// His habits are his secret. They grow his shed pairs, and a made stag's picture and code come from
// them too. The judge never compares the player's rules with them, so other rules can win.
pub data Stag {
  name: Text,
  story: Text,
  stub: Stub,
  habits: Rules,
  shed_years: Int,
  last_year: Size,
  allowance: Size,
  stars: List<Cell>,  // Those on the right. The left antler reaches their mirror images.
  hints: List<Text>,
} where 1 <= shed_years < last_year

pub fn Stag.shed(self, year: Int) -> Antler { grow(@stub, @habits, year).antler }

fn secret(line: Str) -> Rules {
  Rules.parse(line) catch problem { panic("{problem.message}") }
}

fn at(column: Coordinate, row: Coordinate) -> Cell { Cell { column, row } }

pub const herd: List<Stag> = [
  Stag {
    name: "The Pricket",
    story: "A young stag with two plain spikes, and an eye on the lowest stars.",
    stub: :upright,
    habits: secret("a = ^^a"),
    shed_years: 2,
    last_year: 4,
    allowance: 3,
    stars: [at(2, 9)],
    hints: [
      "Count the cells that each spike gains in a year. Each of them is one ^.",
      "End the rule with a, so that there's a tip to grow from next year.",
    ],
  },
  Stag {
    name: "The Comb",
    story: "His stubs lean outward, so for him ^, straight on, is a slant.",
    stub: :leaning,
    habits: secret("a = ^(<^)^a"),
    shed_years: 3,
    last_year: 5,
    allowance: 6,
    stars: [at(9, 10), at(11, 12), at(12, 11)],
    hints: [
      "Look at the right antler. Each year adds a stem of two, forking halfway.",
      "A fork goes in parentheses. (<^) veers left, then goes one cell straight.",
    ],
  },
  Stag {
    name: "The Stair",
    story: "He steps aside each year, and then remembers which way is up.",
    stub: :upright,
    habits: secret("a = >(>^)<^a"),
    shed_years: 3,
    last_year: 5,
    allowance: 7,
    stars: [at(8, 11), at(9, 14), at(7, 16)],
    hints: [
      "A turn lasts. After >, it takes a < to face upward again.",
      "The level tine forks from a slanting stroke, so one more > lays it flat.",
    ],
  },
  Stag {
    name: "The Harp",
    story: "None of his tines has ever known when to stop.",
    stub: :leaning,
    habits: secret("a = ^(<b)^a; b = ^b"),
    shed_years: 3,
    last_year: 6,
    allowance: 8,
    stars: [at(3, 8), at(7, 10), at(11, 12), at(14, 13)],
    hints: [
      "Follow the lowest tine from one year to the next. It has a tip of its own.",
      "End the fork with a new letter, as in (<b), and give b a rule.",
    ],
  },
  Stag {
    name: "The Ditherer",
    story: "He has never made the same choice two years running.",
    stub: :leaning,
    habits: secret("a = ^(<^)^b; b = ^(>^)^a"),
    shed_years: 3,
    last_year: 6,
    allowance: 11,
    stars: [at(11, 8), at(11, 12), at(15, 12)],
    hints: [
      "The main beam does one thing in odd years, and another in even years.",
      "Let a end in b, and b end in a.",
    ],
  },
  Stag {
    name: "The Sleeper",
    story: "His tines take their time, but they get there.",
    stub: :leaning,
    habits: secret("a = ^(<b)^^a; b = c; c = ^d; d = (<)>"),
    shed_years: 4,
    last_year: 6,
    allowance: 12,
    stars: [at(5, 8), at(10, 11), at(12, 13), at(20, 19)],
    hints: [
      "Note what the lowest tine does in each year. Every age needs a letter.",
      "A rule needn't grow anything: b = c just waits a year.",
    ],
  },
  Stag {
    name: "The Fern",
    story: "He slept in the bracken as a calf, and it shows.",
    stub: :leaning,
    habits: secret("a = ^^^(<b)^a; b = ^(>c)^b; c = ^"),
    shed_years: 3,
    last_year: 5,
    allowance: 14,
    stars: [at(7, 10), at(6, 13), at(11, 14), at(13, 17), at(21, 21)],
    hints: [
      "The beam sprouts fronds, and the fronds sprout leaves. That's three kinds.",
      "A leaf is one cell long in its first year, and two in its second.",
    ],
  },
  Stag {
    name: "The Late Bloomer",
    story: "He has a habit that no shed pair shows yet. Only the stars know it.",
    stub: :leaning,
    habits: secret("a = ^(<b)>^<a; b = ^c; c = ^d; d = (<)>"),
    shed_years: 3,
    last_year: 5,
    allowance: 13,
    stars: [at(2, 6), at(4, 6), at(6, 8), at(8, 8), at(22, 11)],
    hints: [
      "The lowest tine points at the gap between two stars.",
      "Count a tine's age with a chain of letters, and have the last one split.",
    ],
  },
  Stag {
    name: "The Near Miss",
    story: "His antlers are on course to lock with each other. They never do.",
    stub: :leaning,
    habits: secret("a = ^^(<<b)^a; b = ^c; c = ^d; d = >^"),
    shed_years: 3,
    last_year: 5,
    allowance: 13,
    stars: [at(1, 9), at(4, 12), at(7, 13), at(17, 16)],
    hints: [
      "One more step straight on, and the lowest tines would meet in the middle.",
      "In its fourth year a tine turns upward, and has one last spurt.",
    ],
  },
  Stag {
    name: "The Monarch",
    story: "The oldest of the herd. They say that he carries a whole forest.",
    stub: :leaning,
    habits: secret("a = ^(<b)^(>b)^a; b = ^c; c = ^a"),
    shed_years: 3,
    last_year: 5,
    allowance: 12,
    stars: [at(1, 8), at(4, 11), at(7, 11), at(13, 9), at(13, 6), at(13, 3), at(17, 16)],
    hints: [
      "The allowance has no room for a new habit. Could an old one come back?",
      "When a tine is three cells long, it starts to behave like the main beam.",
    ],
  },
]
