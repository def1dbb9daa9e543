// The player's language. A rule such as `a = ^(<b)^a` says what a kind of tip becomes in a year.
import ./grid { Turn }

// A kind of tip is named by a letter.
pub type Kind = Char where it is 'a'..='z'

pub type Symbol = stroke(Turn) | tip(Kind) | fork_start | fork_end

pub type Rule { pub readonly kind: Kind, pub readonly symbols: List<Symbol> }
  claim are_forks_closed(@symbols) and are_tines_in_order(@symbols)

pub spec fn open_forks_in(symbols: [Symbol]) -> Int {
  symbols.count(symbol => symbol is :fork_start) - symbols.count(symbol => symbol is :fork_end)
}

// No fork is closed before it's opened, and none is left open.
pub spec fn are_forks_closed(symbols: [Symbol]) -> Bool {
  open_forks_in(symbols) == 0
    and every end in 0..=symbols.size { open_forks_in(symbols[..end]) >= 0 }
}

// Each fork begins with a stroke, and a tip is always last on its tine. So every tip after the
// first costs a cell, and tips can't multiply unseen.
pub spec fn are_tines_in_order(symbols: [Symbol]) -> Bool {
  every at in 1..symbols.size {
    match symbols[at - 1] {
      :fork_start => symbols[at] is :stroke(_)
      :tip(_) => symbols[at] is :fork_end
      :stroke(_) | :fork_end => true
    }
  }
}

// What each character after the equals sign means, as the help says.
spec fn meaning(char: Char) -> Symbol? {
  match char {
    '^' => :stroke(:straight)
    '<' => :stroke(:left)
    '>' => :stroke(:right)
    '(' => :fork_start
    ')' => :fork_end
    'a'..='z' => :tip(char)
    else => none
  }
}

spec fn spells(chars: [Char], symbols: [Symbol]) -> Bool {
  symbols.size == chars.size and every at in 0..chars.size { meaning(chars[at]) == symbols[at] }
}

pub table Problem | message: Str {
  no_kind         | "A rule starts with one letter and an equals sign, as in a = ^a."
  unknown_symbol  | "After the equals sign, use only ^ < > ( ) and letters."
  after_tip       | "A tip ends its tine, so nothing can follow it. For a second tine, write (<b)a."
  bare_fork       | "A fork has to begin with a stroke, as in (<b)."
  unopened_fork   | "There's a ) with no ( before it."
  unclosed_fork   | "There's a ( with no ) after it."
}

fn parse_symbol(char: Char) -> Symbol {
  claim if succeeds { meaning(char) == result } else { meaning(char) is none }

  if Kind.of(char) is some(kind) { return :tip(kind) }
  if char == '(' { return :fork_start }
  if char == ')' { return :fork_end }
  :stroke(Turn.all.first_where(turn => turn.symbol == char) else fail Problem.unknown_symbol)
}

fn parse_symbols(chars: [Char]) -> List<Symbol> {
  claim if succeeds {
    spells(chars, result) and are_forks_closed(result) and are_tines_in_order(result)
  }

  // No good rule is refused.
  claim if fails {
    every symbols: List<Symbol> {
      not (spells(chars, symbols) and are_forks_closed(symbols) and are_tines_in_order(symbols))
    }
  }

  var symbols = List<Symbol>(), open_forks = 0
  for at, char in chars {
    invariant spells(chars[..at], symbols) and are_tines_in_order(symbols)
    invariant open_forks == open_forks_in(symbols)
    invariant every end in 0..=at { open_forks_in(symbols[..end]) >= 0 }

    symbol = parse_symbol(char)
    if symbols.last() is some(:tip(_)) and symbol is not :fork_end { fail Problem.after_tip }
    if symbols.last() is some(:fork_start) and symbol is not :stroke(_) { fail Problem.bare_fork }
    if symbol is :fork_start { open_forks += 1 }
    if symbol is :fork_end { open_forks -= 1 }
    if open_forks < 0 { fail Problem.unopened_fork }
    symbols.push(symbol)
  }

  if open_forks > 0 { fail Problem.unclosed_fork }
  symbols
}

// Spaces and capitals make no difference.
pub fn Rule.parse(text: Str) -> Rule {
  chars = text.lower_ascii().char_list().filter(char => not char.is_space())
  [letter, '=', ..] = chars else fail Problem.no_kind
  kind = Kind.of(letter) else fail Problem.no_kind
  Rule { kind, symbols: parse_symbols(chars[2..]) }
}

// Each stroke and each tip counts as one, and parentheses are free.
pub fn Rule.size(self) -> Int { @symbols.count(symbol => symbol is :stroke(_) | :tip(_)) }

pub fn Rule.text(self) -> Text {
  var text = "{@kind} = "
  for symbol in @symbols {
    text.push_char(match symbol {
      :stroke(turn) => turn.symbol
      :tip(kind) => kind
      :fork_start => '('
      :fork_end => ')'
    })
  }

  text
}

// At most one rule for each kind of tip, in alphabetical order.
pub type Rules { list: List<Rule> }
  claim every at, rule in @list {
    every earlier in 0..at { @list[earlier].kind < rule.kind }
  }

pub fn Rules.new() -> Rules {
  claim every kind: Kind { result.get(kind) is none }

  Rules { list: [] }
}

pub fn Rules.parse(line: Str) -> Rules {
  var rules = Rules.new()
  rules.write(line)
  rules
}

// Takes in the rules on a line, with semicolons between them.
pub fn Rules.write(edit self, line: Str) {
  claim if fails { identical(self, old self) }

  written = line.split(';').filter(text => not text.is_blank()).map(text => Rule.parse(text))
  for rule in take written { @put(rule) }
}

// A rule replaces any earlier one for its kind, and one with nothing after its equals sign just
// erases it.
fn Rules.put(edit self, take rule: Rule) {
  claim @get(rule.kind) == if rule.symbols.is_empty() { none } else { rule }
  claim every kind: Kind { kind == rule.kind or @get(kind) == (old self).get(kind) }

  @list.retain(other => other.kind != rule.kind)
  if not rule.symbols.is_empty() { @list.push(rule) }
  @list.sort_by(other => other.kind)
}

pub fn Rules.get(self, kind: Kind) -> read Rule? {
  claim if result is some(rule) {
    rule.kind == kind and @list.has(rule)
  } else {
    every rule in @list { rule.kind != kind }
  }

  @list.first_where(rule => rule.kind == kind)
}

pub fn Rules.kinds(self) -> Set<Kind> { Set.of(@list.map(rule => rule.kind)) }

pub fn Rules.size(self) -> Int {
  claim never panics

  // There are at most 26 rules, so the sum can't overflow.
  proof pigeonhole_in_range(@list, rule => Int(rule.kind), Int('a'), Int('z') + 1)
  @list.sum(rule => rule.size())
}

pub fn Rules.text(self) -> Text { @list.map(rule => rule.text()).join("; ") }
