// Tells what kind of line the player typed.
import ./command { Request }

// `written` is the text of the rules, which may yet turn out to have a mistake.
pub type Line =
  | rules(written: Str)
  | rules_and_command(written: Str, request: Request)
  | command(request: Request)
  | unknown

pub fn Line.parse(text: Str) -> Line {
  has_equals_sign = text.contains("=")
  if Request.parse(text) is some(request) {
    // An equals sign after one of these commands is a mistake in that command, and not in a rule.
    if not has_equals_sign or request.command is :wild | :make | :meet { return :command(request) }
  }

  if not has_equals_sign { return :unknown }
  (written, some(last)) = text.cut_last(';') else return :rules(text)
  ending = Request.parse(last) else return :rules(text)
  if last.contains("=") or ending.command is not :grow | :year { return :rules(text) }
  :rules_and_command(written, ending)
}
