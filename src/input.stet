// Reads the player's lines from standard input, in the same memory however long they are.
import io
import streams { LineReader, LineTooLong }

pub const max_line_bytes = 1000
const byte_order_mark = "\u{FEFF}"

pub unique type Input { source: io.Reader, lines: LineReader }

pub fn Input.new() -> Input {
  // A LineReader's limit counts the mark and the ending, and the game's doesn't.
  room = byte_order_mark.size + max_line_bytes + "\r\n".size
  Input { source: io.stdin(), lines: LineReader.new(room) }
}

// Returns the next line without its ending, or none at the end of the input. If it fails with
// LineTooLong, all of that line has been skipped.
pub fn Input.read_line(edit self) -> Text? {
  if not @lines.next(() => @source.next()) { return none }
  var bytes = @lines.line()
  if @lines.number == 1 { bytes = bytes.strip_prefix(byte_order_mark) else bytes }
  if bytes.size > max_line_bytes { fail LineTooLong { number: @lines.number } }
  bytes.utf8_lossy()
}
