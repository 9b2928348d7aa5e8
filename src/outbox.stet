// The lines that a client has yet to be sent. Its replies go here as well as its measurements, so
// that a reply marks the exact point at which a command took effect.
import shared_state { Table, Visitor }

// A client that falls this many bytes behind is disconnected. Waiting for it would hold up the
// rover, and skipping lines would leave a gap that looks like an absent field.
pub const max_backlog = 4 << 20

// Why a client gets no more lines, and the last one that it gets.
pub table Ending  | line: Str {
  too_slow        | "BYE too-slow\n"
  data_too_long   | "BYE data-too-long\n"
  too_many_values | "BYE too-many-values\n"
  bad_command     | "BYE bad-command\n"
  too_long        | "BYE too-long\n"
  timed_out       | "BYE timed-out\n"
  full            | "BYE full\n"
  shutting_down   | "BYE shutting-down\n"
  publishing      | "OK\n"
  closed          | ""
}

// Lines are gathered into chunks of at least this many bytes. Every change to an outbox copies the
// lines that aren't in a chunk yet, so this is kept small.
const chunk_size = 1024

pub type Outbox {
  // By position, from 0. The library's Queue would do, but only its Table has claims. They're
  // Frozen, or committing a record would take room for a second copy of everyone's line.
  chunks: Table<Int, Frozen<Text>> = Table(),
  chunk_count: Size = 0,
  newest: Text = "",  // The lines after the last chunk.
  pub readonly backlog: Int = 0,
  pub readonly ending: Ending? = none,
}
  // A row costs memory besides its text. With few enough rows, a limit on the backlog is also a
  // limit on the memory, however short the lines are.
  claim 1024 * @chunk_count + @newest.size <= @backlog
  claim @newest.size < 1024

pub fn Outbox.new() -> Outbox {
  claim result.is_drained() and result.ending is none

  Outbox {}
}

pub fn Outbox.visit_tables(edit self, edit visitor: Visitor) { @chunks.visit(edit visitor) }

// The text of all the lines that are waiting, oldest first.
pub spec fn Outbox.queued(self) -> [u8] { joined(@chunks, @chunk_count) + @newest.bytes }

spec fn joined(chunks: Table<Int, Frozen<Text>>, count: Int) -> [u8] {
  if count <= 0 { return [] }
  joined(chunks, count - 1) + if chunks.get(count - 1) is some(chunk) { chunk.bytes } else { [] }
}

pub spec fn Outbox.is_drained(self) -> Bool { @queued().is_empty() and @backlog == 0 }

pub fn Outbox.has_output(self) -> Bool {
  claim result or (@queued().is_empty() and @ending is none)

  @backlog > 0 or @ending is not none
}

pub fn Outbox.is_full(self) -> Bool { @backlog >= max_backlog }

// A reply would end an outbox that's full, and be lost in one that has ended.
pub fn Outbox.has_room_for_reply(self) -> Bool { @ending is none and not @is_full() }

// Whether this is what an outbox should be once it has been given a line. The line goes behind all
// the others, unless the outbox has ended. A line that finds it full ends it.
pub spec fn Outbox.was_given(self, line: [u8], before: Outbox) -> Bool {
  if before.ending is none and before.backlog < max_backlog {
    @queued() == before.queued() + line
      and @backlog == before.backlog + line.size
      and @ending is none
  } else {
    @queued() == before.queued() and @ending == (before.ending else :too_slow)
  }
}

pub fn Outbox.add(edit self, line: Str) {
  claim @was_given(line.bytes, old self)

  // There's never a silent gap. A line is only lost if the outbox has ended, and none follows it.
  claim @queued() == (old self).queued() + line.bytes or @ending is not none
  claim if old @ending is not none { identical(self, old self) }

  // The new line isn't counted, so that a client that keeps up can be sent one of any size.
  if @is_full() { @end(:too_slow) }
  if @ending is not none { return }
  @backlog += line.size
  @newest.add(line)
  if @newest.size >= chunk_size {
    @newest.shrink_to_fit()
    @chunks.put(@chunk_count, Frozen.of(replace(edit @newest, "")))
    @chunk_count += 1
  }
}

pub fn Outbox.end(edit self, ending: Ending) {
  claim @queued() == (old self).queued() and @ending == (old @ending else ending)

  if @ending is none { @ending = ending }
}

// What to send, and whether that's the end.
pub data Output { text: Text, ending: Ending? }

// Whether this has every line that was waiting, and then the last line if the outbox has ended.
pub spec fn Output.is_all_of(self, outbox: Outbox) -> Bool {
  @ending == outbox.ending
    and @text.bytes
      == outbox.queued() + if @ending is some(ending) { ending.line.bytes } else { [] }
}

pub fn Outbox.take_output(edit self) -> Output {
  claim result.is_all_of(old self)

  // Nothing is sent twice, and an outbox that has ended stays that way.
  claim @is_drained() and @ending == old @ending

  // A slow client holds on to this text, which could take twice its size if it were left to grow.
  last_line = @ending?.line else ""
  var text = ""
  text.reserve(@backlog + last_line.size)
  for position in 0..@chunk_count {
    invariant text.bytes == joined(@chunks, position)

    text.add(@chunks.at(position))
  }

  text.add(@newest)
  text.add(last_line)
  self = Outbox { ending: @ending }
  Output { text, ending: @ending }
}
