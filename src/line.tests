import ./command { Command }

test "a line with an equals sign is rules, even if they have a mistake" {
  text = each("a = ^a", "a = ^b; b = ^;", "=", "look = ^", "grow; a = ^a")
  expect Line.parse(text) == :rules(text)
}

test "rules may end in grow or year, whatever comes after its name but an equals sign" {
  expect Line.parse("a = ^b; b = ^; GROW")
    == :rules_and_command("a = ^b; b = ^", Request { command: :grow, operand: none })
  expect Line.parse("a =;\tyear  x y ")
    == :rules_and_command("a =", Request { command: :year, operand: "x y" })

  text = "a = ^a; " + each("look", "year2", "grow;", "grow = ^", "year 2=")
  expect Line.parse(text) == :rules(text)
}

test "make, meet and wild are commands even with an equals sign" {
  command = each(Command.make, :meet, :wild)
  expect Line.parse("{command.name} = ^a; grow")
    == :command(Request { command, operand: "= ^a; grow" })
}

test "any other line is a command if its first word is one" {
  command = each(Command.all)
  expect Line.parse(" {command.name} ") == :command(Request { command, operand: none })
  expect Line.parse(each("", "dance", "a ^", "; grow", "grow;")) == :unknown
}
