// The lines that a client has yet to be sent. Its replies go here as well as its measurements, so
// that a reply marks the exact point at which a command took effect.
import shared_state { Queue, Visitor }

// Why a client gets no more lines, and the last one that it gets.
pub table Ending | line: Str {
  bad_command    | "BYE bad-command\n"
  publishing     | "OK\n"
}

pub type Outbox { lines: Queue<Text> = Queue(), ending: Ending? = none }

pub fn Outbox.new() -> Outbox { Outbox {} }

pub fn Outbox.visit_tables(edit self, edit visitor: Visitor) { @lines.visit(edit visitor) }

pub fn Outbox.has_output(self) -> Bool { not @lines.is_empty() or @ending is not none }

pub fn Outbox.add(edit self, take line: Text) {
  if @ending is none { @lines.push_back(line) }
}

pub fn Outbox.end(edit self, ending: Ending) {
  if @ending is none { @ending = ending }
}

// What to send, and whether that's the end.
pub data Output { text: Text, ending: Ending? }

pub fn Outbox.take_output(edit self) -> Output {
  var text = ""
  while @lines.pop_front() is some(line) { text.add(line) }
  if @ending is some(ending) { text.add(ending.line) }
  Output { text, ending: @ending }
}
