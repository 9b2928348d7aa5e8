// The lines that a client has yet to be sent. Its replies go here as well as its measurements, so
// that a reply marks the exact point at which a command took effect.
import shared_state { Table, Visitor }
import ./listing { Listing }

// A client that falls this many bytes behind is disconnected. Waiting for it would hold up the
// rover, and skipping lines would leave a gap that looks like an absent field.
pub const max_backlog = 4 << 20

// Why a client gets no more lines, and the last one that it gets.
pub table Ending  | line: Str {
  too_slow        | "BYE too-slow\n"
  data_too_long   | "BYE data-too-long\n"
  too_many_values | "BYE too-many-values\n"
  bad_command     | "BYE bad-command\n"
  too_long        | "BYE too-long\n"
  timed_out       | "BYE timed-out\n"
  full            | "BYE full\n"
  shutting_down   | "BYE shutting-down\n"
  publishing      | "OK\n"
  closed          | ""
}

// Lines are gathered into chunks of at least this many bytes. Every change to an outbox copies the
// lines that aren't in a chunk yet, so this is kept small.
const chunk_size = 1024

// A row costs memory besides its text. With no short rows, a limit on the backlog is also a limit
// on the memory, however short the lines are.
type Chunk = Text where it.size >= 1024
type Chunks = Table<Int, Frozen<Chunk>>

// A client is handed up to this many bytes of chunks at a time, or else one chunk. If it were
// handed a whole backlog, it could stall on that while a second built up, and a full broker has no
// room for those beside its dictionaries.
const max_output_size = 1 << 20

pub type Outbox {
  // By position, from first_chunk up to end_chunk. The library's Queue would do, but only its Table
  // has claims. They're Frozen, or committing a record would take room for a second copy of
  // everyone's line.
  chunks: Chunks = Table(),
  first_chunk: Size = 0,
  end_chunk: Size = 0,
  newest: Text = "",      // The lines after the last chunk.
  queued_size: Size = 0,  // The size of the chunks and the newest lines together.
  reply: Reply? = none,
  pub readonly ending: Ending? = none,
}
  claim @first_chunk <= @end_chunk and @newest.size < 1024

// A reply that's waiting. Its place is in the chunk at `position`, or in the newest lines if there
// is no such chunk yet. A line is among the others, and is taken with them. A listing isn't written
// until the lines at its place have been taken, and from then on it has no position.
type Reply = line(position: Size, size: Size) | listing(position: Size?, Listing)

// Returns what's left of a reply once the lines at its place have been taken.
fn Reply.rest(take self) -> Reply? {
  match take self {
    :line(_, _) => none
    :listing(_, unsent) => :listing(none, unsent)
  }
}

fn Reply.position(self) -> Size? {
  match self {
    :line(position, _) => position
    :listing(position, _) => position
  }
}

pub fn Outbox.new() -> Outbox {
  claim result.is_drained() and result.ending is none

  Outbox {}
}

pub fn Outbox.visit_tables(edit self, edit visitor: Visitor) { @chunks.visit(edit visitor) }

// The text of all the lines that are waiting, oldest first.
pub spec fn Outbox.queued(self) -> [u8] {
  joined(@chunks, @first_chunk, @end_chunk) + @newest.bytes
}

spec fn joined(chunks: Chunks, first: Int, end: Int) -> [u8] {
  decreases max(end - first, 0)

  if end <= first { return [] }
  joined(chunks, first, end - 1) + if chunks.get(end - 1) is some(chunk) { chunk.bytes } else { [] }
}

pub spec fn Outbox.is_drained(self) -> Bool { @queued().is_empty() and @backlog() == 0 }

pub fn Outbox.has_output(self) -> Bool {
  claim result or (@queued().is_empty() and @ending is none)

  @first_chunk < @end_chunk or not @newest.is_empty() or @reply is not none or @ending is not none
}

// The size of the lines that are waiting, apart from any reply.
pub fn Outbox.backlog(self) -> Int {
  @queued_size - if @reply is some(:line(_, size)) { size } else { 0 }
}

pub fn Outbox.is_full(self) -> Bool { @backlog() >= max_backlog }

// A reply isn't part of the backlog, so it only takes a limited room if there's one at a time.
pub fn Outbox.has_room_for_reply(self) -> Bool {
  @ending is none and not @is_full() and @reply is none
}

// Whether this is what an outbox should be once it has been given a record's lines. They go behind
// all the others, unless the outbox has ended. Lines that find it full end it.
pub spec fn Outbox.was_given(self, line: [u8], before: Outbox) -> Bool {
  if before.ending is none and before.backlog() < max_backlog {
    @queued() == before.queued() + line
      and @backlog() == before.backlog() + line.size
      and @ending is none
  } else {
    @queued() == before.queued() and @ending == (before.ending else :too_slow)
  }
}

pub fn Outbox.add(edit self, line: Str) {
  claim @was_given(line.bytes, old self)

  // There's never a silent gap. A line is only lost if the outbox has ended, and none follows it.
  claim @queued() == (old self).queued() + line.bytes or @ending is not none
  claim if old @ending is not none { identical(self, old self) }

  // The new line isn't counted, so that a client that keeps up can be sent one of any size.
  if @is_full() { @end(:too_slow) }
  if @ending is not none { return }
  @append(line)
}

pub fn Outbox.add_reply(edit self, line: Str) {
  proved require @has_room_for_reply()
  claim @queued() == (old self).queued() + line.bytes
  claim @backlog() == (old self).backlog() and @ending is none

  @reply = :line(@end_chunk, line.size)
  @append(line)
}

pub fn Outbox.add_listing(edit self, take added: Listing) {
  proved require @has_room_for_reply()
  claim @queued() == (old self).queued()
  claim @backlog() == (old self).backlog() and @ending is none

  @reply = :listing(if @has_output() { some(@end_chunk) } else { none }, added)
}

inline fn Outbox.append(edit self, line: Str) {
  claim @queued() == (old self).queued() + line.bytes

  @queued_size += line.size
  @newest.add(line)
  if @newest.size >= chunk_size {
    @newest.shrink_to_fit()
    @chunks.put(@end_chunk, Frozen.of(Chunk(replace(edit @newest, ""))))
    @end_chunk += 1
  }
}

pub fn Outbox.end(edit self, ending: Ending) {
  claim @queued() == (old self).queued() and @ending == (old @ending else ending)
  claim @backlog() == (old self).backlog()

  if @ending is none { @ending = ending }
}

// ## Taking lines out

// What to send, and whether that's the end.
pub data Output { text: Text, ending: Ending? }

// Whether nothing has been lost, repeated or sent out of turn. While a listing is being sent, all
// the lines wait.
pub spec fn Output.was_taken(self, before: Outbox, after: Outbox) -> Bool {
  is_last = after.queued().is_empty() and before.reply is not some(:listing(_, _))
  after.ending == before.ending
    and @ending == (if is_last { before.ending } else { none })
    and if before.reply is some(:listing(none, _)) {
      after.queued() == before.queued()
    } else {
      @has_oldest_lines(before, after)
    }
}

// Whether this has the oldest lines, if there were any, and the outbox has just the others.
spec fn Output.has_oldest_lines(self, before: Outbox, after: Outbox) -> Bool {
  last_line = if @ending is some(ending) { ending.line.bytes } else { [] }
  @text.bytes + after.queued() == before.queued() + last_line
    and if after.queued().is_empty() { after.is_drained() } else { not @text.is_empty() }
}

pub fn Outbox.take_output(edit self) -> Output {
  claim result.was_taken(old self, self)

  if @take_piece_of_listing() is some(text) { return Output { text, ending: none } }
  (end, size) = @next_batch()
  if end < @end_chunk {
    Output { text: @take_chunks(end, size), ending: none }
  } else {
    @take_all(size)
  }
}

// Returns none unless it's a listing's turn.
fn Outbox.take_piece_of_listing(edit self) -> Text? {
  if edit @reply is some(:listing(none, due)) {
    piece = due.next_piece()
    if piece.ends_with("\n") { @reply = none }
    return piece
  }

  none
}

// Returns the position after the chunks that are to be handed out next, and their size.
fn Outbox.next_batch(self) -> (Size, Int) {
  var end = @first_chunk, size = 0
  while end < @end_chunk and (size == 0 or size + @chunks.at(end).size <= max_output_size) {
    size += @chunks.at(end).size
    end += 1
  }

  (end, size)
}

// Takes the chunks before `end`, which have `size` bytes.
fn Outbox.take_chunks(edit self, end: Size, size: Int) -> Text {
  proved require @first_chunk <= end <= @end_chunk
  claim result.bytes == joined(old @chunks, old @first_chunk, end)
  claim result.bytes + @queued() == (old self).queued()

  text = @join_chunks(end, size)
  for position in @first_chunk..end { @chunks.remove(position) }

  proof joined_in_two(old @chunks, @chunks, @first_chunk, end, @end_chunk)
  @first_chunk = end
  @queued_size -= size
  if @reply?.position() is some(position) and position < end { @reply = @reply.take()?.rest() }
  text
}

// Takes every line, and the last one too unless a listing has to come before it.
fn Outbox.take_all(edit self, size_of_chunks: Int) -> Output {
  reply = @reply.take()?.rest()
  ending = if reply is none { @ending } else { none }
  last_line = ending?.line else ""
  var text = @join_chunks(@end_chunk, size_of_chunks + @newest.size + last_line.size)
  text.add(@newest)
  text.add(last_line)
  self = Outbox { reply, ending: @ending }
  Output { text, ending }
}

// Returns the chunks before `end`, in a text with room for `capacity` bytes. A slow client holds on
// to that text, which could take twice its size if it were left to grow.
fn Outbox.join_chunks(self, end: Size, capacity: Int) -> Text {
  proved require @first_chunk <= end
  claim result.bytes == joined(@chunks, @first_chunk, end)

  var text = ""
  text.reserve(capacity)
  for position in @first_chunk..end { text.add(@chunks.at(position)) }

  text
}

proof fn joined_in_two(chunks: Chunks, rest: Chunks, first: Int, middle: Int, end: Int) {
  require first <= middle <= end
  require every later: Int {
    later < middle or identical(rest.get(later), chunks.get(later))
  }

  decreases end - middle
  claim joined(chunks, first, middle) + joined(rest, middle, end) == joined(chunks, first, end)

  if middle < end { joined_in_two(chunks, rest, first, middle, end - 1) }
}
