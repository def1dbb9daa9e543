// A session of the game, which answers each line that the player types. It uses no ports.
part game_proofs

import ./code
import ./command { Request }
import ./design { Design }
import ./help { how_to_make, how_to_play }
import ./judge { judge }
import ./line { Line }
import ./refusal { Refusal }
import ./rules { Rules }
import ./stags { Stag }
import ./views
import ./wild

const not_understood =
  "That's neither a rule, such as a = ^a, nor a command. Type help to list them."

const finale = "The whole herd stands under the sky, and not one star is left to fall."
const max_herd_size = 99

// What the player has done with one stag.
type Attempt { rules: Rules, hints_seen: Size = 0, is_solved: Bool = false }

// There's an attempt for each stag of the herd, and `current` is a position in both.
pub type Game {
  herd: List<Stag>,
  attempts: List<Attempt>,
  current: Int = 0,
  pub readonly is_over: Bool = false,
}
  claim @attempts.size == @herd.size and 0 <= @current < @herd.size <= 99

  // Every stag who has joined can be solved. For those that the herd begins with, that's tested.
  claim every index, stag in @herd { index < stags.herd.size or judge(stag, stag.habits) is :won }
  claim every index, attempt in @attempts { attempt.hints_seen <= @herd[index].hints.size }
  claim every method { is_fair_change(old self, self) }

// Only the stag that the player is with is affected. He's only marked as solved when his rules
// win, and then he stays solved. A new stag joins at the end, with nothing done yet.
spec fn is_fair_change(before: Game, after: Game) -> Bool {
  if after.herd.size < before.herd.size { return false }
  are_newcomers_fresh = every attempt in after.attempts[before.herd.size..] {
    attempt == Attempt { rules: Rules.new() }
  }

  are_newcomers_fresh and every index, stag in before.herd {
    was = before.attempts[index]
    now = after.attempts[index]
    identical(after.herd[index], stag)
      and (index == before.current or identical(now, was))
      and (now.is_solved == was.is_solved or (now.is_solved and judge(stag, now.rules) is :won))
  }
}

pub fn Game.new() -> Game {
  claim every attempt in result.attempts { not attempt.is_solved }

  Game { herd: stags.herd, attempts: List.filled(stags.herd.size, Attempt { rules: Rules.new() }) }
}

fn Game.stag(self) -> read Stag { @herd[@current] }

fn Game.attempt(self) -> read Attempt { @attempts[@current] }

pub fn Game.welcome(self) -> Text {
  "ANTLERS FOR THE SKY\n\n{how_to_play}\n{@look()}\n"
    + "Type a rule, such as a = ^a, and then grow. Type help for the other commands."
}

pub fn Game.answer(edit self, text: Str) -> Text {
  claim terminates

  // The rules never change unless the answer lists the new ones, so a refusal leaves them alone.
  claim result == @listed_rules()
    or (Line.parse(text) is :rules_and_command(_, _)
      and result.starts_with("{@listed_rules()}\n\n"))
    or every index, attempt in old @attempts { @attempts[index].rules == attempt.rules }

  line = Line.parse(text)
  @act_on(line) catch refused {
    match line {
      :rules(_) | :rules_and_command(_, _) => refused.for_line_of_rules()
      :command(_) | :unknown => refused.for_command()
    }
  }
}

fn Game.act_on(edit self, line: Line) -> Text {
  claim if fails { identical(self, old self) }

  match line {
    :rules(written) => {
      @write_rules(written)
      @listed_rules()
    }
    :rules_and_command(written, request) => @write_and_try(written, request)
    :command(request) => @carry_out(request)
    :unknown => fail Refusal.because(not_understood)
  }
}

fn Game.carry_out(edit self, request: Request) -> Text {
  claim if fails { identical(self, old self) }
  claim if succeeds and request.command is not :clear {
    every index, attempt in old @attempts { @attempts[index].rules == attempt.rules }
  }

  command = request.command
  if request.operand is not none and command.operand == "" {
    fail Refusal.because("Type {command.name} by itself.")
  }

  operand = request.operand else ""
  number = operand.to_int()

  match command {
    :grow => @grow()
    :year => @show_year(number)
    :look => @look()
    :rules => @listed_rules()
    :clear => {
      @attempts[@current].rules = Rules.new()
      @listed_rules()
    }
    :hint => @give_hint()
    :herd => @listed_herd()
    :stag => @visit(number)
    :next => @visit_next()
    :wild => @meet_wild(number)
    :make => @make(operand)
    :meet => @meet_by_code(operand)
    :help => help.page
    :quit => {
      @is_over = true
      "The herd moves on."
    }
  }
}

fn Game.write_rules(edit self, written: Str) {
  @attempts[@current].rules.write(written) catch problem { fail Refusal.because(problem.message) }
}

// The command is judged by the new rules, so they're written first, and taken back if it's refused.
fn Game.write_and_try(edit self, written: Str, request: Request) -> Text {
  claim if fails { identical(self, old self) }

  earlier = @attempt().rules
  @write_rules(written)

  shown = @carry_out(request) catch refused {
    @attempts[@current].rules = earlier
    fail refused
  }

  "{@listed_rules()}\n\n{shown}"
}

fn Game.listed_rules(self) -> Text {
  size = @attempt().rules.size()
  allowance = @stag().allowance
  if size == 0 { return "You have no rules. The allowance is {allowance}." }
  warning = if size > allowance { ", which is {size - allowance} too many" } else { "" }
  "{@attempt().rules.text()}    (size {size} of {allowance}{warning})"
}

fn Game.look(self) -> Text {
  "--- Stag {@current + 1} of {@herd.size}: {@stag().name} ---\n\n{views.puzzle(@stag())}"
}

fn Game.grow(edit self) -> Text {
  spec tried = (old self).attempt()
  spec judged = judge((old self).stag(), tried.rules)
  claim @attempt().is_solved == (tried.is_solved or judged is :won)
  claim result.starts_with(views.outcome(@stag(), tried.rules, judged))

  verdict = judge(@stag(), @attempt().rules)
  shown = views.outcome(@stag(), @attempt().rules, verdict)
  if verdict is not :won { return shown }

  @attempts[@current].is_solved = true
  "{shown}\n{if @next_unsolved() is none { finale } else { "Type next to meet another stag." }}"
}

// Nothing bounds the growth of rules that are too long, so they're left to the judge.
fn Game.show_year(self, number: Int?) -> Text {
  stag = @stag()
  rules = @attempt().rules
  if rules.size() > stag.allowance { fail Refusal.over_allowance(rules.size(), stag.allowance) }
  if number is some(year) and 0 <= year <= stag.last_year {
    return views.one_year(stag, rules, year)
  }

  fail Refusal.because("Type year and a number from 0 to {stag.last_year}.")
}

fn Game.give_hint(edit self) -> Text {
  hints = @herd[@current].hints
  if hints.is_empty() { return "He has no hints." }
  edit attempt = @attempts[@current]
  if attempt.hints_seen < hints.size { attempt.hints_seen += 1 }
  List.filled_by(attempt.hints_seen, index => "{index + 1}/{hints.size} {hints[index]}").join("\n")
}

fn Game.listed_herd(self) -> Text {
  var lines = List<Text>()
  for index, stag in @herd {
    pointer = if index == @current { ">" } else { " " }
    star = if @attempts[index].is_solved { "  * solved" } else { "" }
    lines.push("{pointer}{"{index + 1}".pad_start(3)}  {stag.name}{star}")
  }

  lines.join("\n")
}

fn Game.arrival(self) -> Text {
  if @attempt().rules.size() == 0 { @look() } else { "{@look()}\n{@listed_rules()}" }
}

fn Game.go_to(edit self, index: Int) -> Text {
  proved require 0 <= index < @herd.size

  @current = index
  @arrival()
}

fn Game.visit(edit self, number: Int?) -> Text {
  if number is some(chosen) and 1 <= chosen <= @herd.size { return @go_to(chosen - 1) }
  fail Refusal.because("Type stag and a number from 1 to {@herd.size}.")
}

// Searches from the stag after this one, around the herd and back to him.
fn Game.next_unsolved(self) -> Int? {
  claim if result is some(index) {
    0 <= index < @herd.size and not @attempts[index].is_solved
  } else {
    every attempt in @attempts { attempt.is_solved }
  }

  for step in 1..@herd.size + 1 {
    // Every unsolved stag is still ahead of the search.
    invariant every at, attempt in @attempts {
      attempt.is_solved or at >= @current + step or @current + step - @herd.size <= at <= @current
    }

    index = (@current + step) % @herd.size
    if not @attempts[index].is_solved { return index }
  }

  none
}

fn Game.visit_next(edit self) -> Text {
  index = @next_unsolved() else return finale
  @go_to(index)
}

fn Game.make(self, words: Str) -> Text {
  design = Design.parse(words, @attempt().rules) else fail Refusal.because(how_to_make)
  stag = design.stag() catch flaw { fail Refusal.because(views.rejection(design, flaw)) }
  views.invitation(stag)
}

// A stag has just one code, so equal stags are those that came from the same code.
fn Game.meet(edit self, take stag: Stag) -> Text {
  proved require judge(stag, stag.habits) is :won
  claim if succeeds { result == @arrival() } else { identical(self, old self) }

  if @herd.find(stag) is some(index) { return @go_to(index) }
  if @herd.size == max_herd_size { fail Refusal.because("The herd is full.") }
  @herd.push(stag)
  @attempts.push(Attempt { rules: Rules.new() })
  @go_to(@herd.size - 1)
}

fn Game.meet_by_code(edit self, typed: Str) -> Text {
  claim if succeeds { result == @arrival() } else { identical(self, old self) }

  stag = code.decode(typed) else fail Refusal.because("That isn't a stag's code.")
  @meet(stag)
}

fn Game.meet_wild(edit self, number: Int?) -> Text {
  claim if succeeds { result == @arrival() } else { identical(self, old self) }

  if number is some(chosen) and wild.stag(chosen) is some(stag) { return @meet(stag) }
  fail Refusal.because("Type wild and a number from 1 to {wild.last_number}.")
}
