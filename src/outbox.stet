// The lines that a client has yet to be sent. Its replies go here as well as its measurements, so
// that a reply marks the exact point at which a command took effect.
import shared_state { Queue, Visitor }

// A client that falls this many bytes behind is disconnected. Waiting for it would hold up the
// rover, and skipping lines would leave a gap that looks like an absent field.
pub const max_backlog = 4 << 20

// Why a client gets no more lines, and the last one that it gets.
pub table Ending | line: Str {
  too_slow       | "BYE too-slow\n"
  bad_command    | "BYE bad-command\n"
  publishing     | "OK\n"
}

pub type Outbox { lines: Queue<Text> = Queue(), backlog: Int = 0, ending: Ending? = none }

pub fn Outbox.new() -> Outbox { Outbox {} }

pub fn Outbox.visit_tables(edit self, edit visitor: Visitor) { @lines.visit(edit visitor) }

pub fn Outbox.has_output(self) -> Bool { not @lines.is_empty() or @ending is not none }

pub fn Outbox.add(edit self, take line: Text) {
  // A line that finds the outbox full ends it, and no line is added after that.
  claim if @ending is none { @backlog == old @backlog + line.size }
  claim if @ending is not none { identical(@lines, old @lines) }
  claim if old @ending is not none { @ending == old @ending }
  claim (@ending is none) == (old @ending is none and old @backlog < max_backlog)

  // The new line isn't counted, so that a client that keeps up can be sent one of any size.
  if @backlog >= max_backlog { @end(:too_slow) }
  if @ending is not none { return }
  @backlog += line.size
  @lines.push_back(line)
}

pub fn Outbox.end(edit self, ending: Ending) {
  if @ending is none { @ending = ending }
}

// What to send, and whether that's the end.
pub data Output { text: Text, ending: Ending? }

pub fn Outbox.take_output(edit self) -> Output {
  var text = ""
  while @lines.pop_front() is some(line) { text.add(line) }
  @backlog = 0
  if @ending is some(ending) { text.add(ending.line) }
  Output { text, ending: @ending }
}
