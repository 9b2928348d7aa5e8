// The lines that a client has yet to be sent. Its replies go here as well as its measurements, so
// that a reply marks the exact point at which a command took effect.
import shared_state { Table, Visitor }
import ./listing { Listing }

// A client that falls this many bytes behind is disconnected. Waiting for it would hold up the
// rover, and skipping lines would leave a gap that looks like an absent field.
pub const max_backlog = 4 << 20

// Why a client gets no more lines, and the last one that it gets.
pub table Ending  | line: Str {
  too_slow        | "BYE too-slow\n"
  data_too_long   | "BYE data-too-long\n"
  too_many_values | "BYE too-many-values\n"
  bad_command     | "BYE bad-command\n"
  too_long        | "BYE too-long\n"
  timed_out       | "BYE timed-out\n"
  full            | "BYE full\n"
  shutting_down   | "BYE shutting-down\n"
  publishing      | "OK\n"
  closed          | ""
}

// Lines are gathered into chunks of at least this many bytes. Every change to an outbox copies the
// lines that aren't in a chunk yet, so this is kept small.
const chunk_size = 1024

// A row costs memory besides its text. With no short rows, a limit on the backlog is also a limit
// on the memory, however short the lines are.
type Chunk = Text where it.size >= 1024
type Chunks = Table<Int, Frozen<Chunk>>

// A client is handed up to this many bytes of chunks at a time, or else one chunk. If it were
// handed a whole backlog, it could stall on that while a second built up, and a full broker has no
// room for those beside its dictionaries.
const max_output_size = 1 << 20

pub type Outbox {
  // By position, from first_chunk up to end_chunk. The library's Queue would do, but only its Table
  // has claims. They're Frozen, or committing a record would take room for a second copy of
  // everyone's line.
  chunks: Chunks = Table(),
  first_chunk: Size = 0,
  end_chunk: Size = 0,
  newest: Text = "",              // The lines after the last chunk.
  pub readonly backlog: Int = 0,  // The size of the lines that are waiting, apart from any reply.
  reply: Reply? = none,
  listing: Listing? = none,  // A reply that's sent once the lines up to `reply` have been taken.
  pub readonly ending: Ending? = none,
}
  claim @first_chunk <= @end_chunk and @newest.size < 1024

// A reply that's among the waiting lines. It ends in the chunk at this position, or in the newest
// lines if there's no such chunk yet.
data Reply { position: Size, size: Size }

pub fn Outbox.new() -> Outbox {
  claim result.is_drained() and result.ending is none

  Outbox {}
}

pub fn Outbox.visit_tables(edit self, edit visitor: Visitor) { @chunks.visit(edit visitor) }

// The text of all the lines that are waiting, oldest first.
pub spec fn Outbox.queued(self) -> [u8] {
  joined(@chunks, @first_chunk, @end_chunk) + @newest.bytes
}

spec fn joined(chunks: Chunks, first: Int, end: Int) -> [u8] {
  decreases max(end - first, 0)

  if end <= first { return [] }
  joined(chunks, first, end - 1) + if chunks.get(end - 1) is some(chunk) { chunk.bytes } else { [] }
}

pub spec fn Outbox.is_drained(self) -> Bool { @queued().is_empty() and @backlog == 0 }

pub fn Outbox.has_output(self) -> Bool {
  claim result or (@queued().is_empty() and @ending is none)

  @first_chunk < @end_chunk or not @newest.is_empty() or @listing is not none or @ending is not none
}

pub fn Outbox.is_full(self) -> Bool { @backlog >= max_backlog }

// A reply isn't part of the backlog, so it only takes a limited room if there's one at a time.
pub fn Outbox.has_room_for_reply(self) -> Bool {
  @ending is none and not @is_full() and @reply is none and @listing is none
}

// Whether this is what an outbox should be once it has been given a record's lines. They go behind
// all the others, unless the outbox has ended. Lines that find it full end it.
pub spec fn Outbox.was_given(self, line: [u8], before: Outbox) -> Bool {
  if before.ending is none and before.backlog < max_backlog {
    @queued() == before.queued() + line
      and @backlog == before.backlog + line.size
      and @ending is none
  } else {
    @queued() == before.queued() and @ending == (before.ending else :too_slow)
  }
}

pub fn Outbox.add(edit self, line: Str) {
  claim @was_given(line.bytes, old self)

  // There's never a silent gap. A line is only lost if the outbox has ended, and none follows it.
  claim @queued() == (old self).queued() + line.bytes or @ending is not none
  claim if old @ending is not none { identical(self, old self) }

  // The new line isn't counted, so that a client that keeps up can be sent one of any size.
  if @is_full() { @end(:too_slow) }
  if @ending is not none { return }
  @backlog += line.size
  @append(line)
}

pub fn Outbox.add_reply(edit self, line: Str) {
  proved require @has_room_for_reply()
  claim @queued() == (old self).queued() + line.bytes
  claim @backlog == old @backlog and @ending is none

  @reply = Reply { position: @end_chunk, size: line.size }
  @append(line)
}

pub fn Outbox.add_listing(edit self, take added: Listing) {
  proved require @has_room_for_reply()
  claim @queued() == (old self).queued()
  claim @backlog == old @backlog and @ending is none

  if @has_output() { @reply = Reply { position: @end_chunk, size: 0 } }
  @listing = added
}

inline fn Outbox.append(edit self, line: Str) {
  claim @queued() == (old self).queued() + line.bytes

  @newest.add(line)
  if @newest.size >= chunk_size {
    @newest.shrink_to_fit()
    @chunks.put(@end_chunk, Frozen.of(Chunk(replace(edit @newest, ""))))
    @end_chunk += 1
  }
}

pub fn Outbox.end(edit self, ending: Ending) {
  claim @queued() == (old self).queued() and @ending == (old @ending else ending)
  claim @backlog == old @backlog

  if @ending is none { @ending = ending }
}

// What to send, and whether that's the end.
pub data Output { text: Text, ending: Ending? }

// Whether this has the oldest lines that were waiting, and the outbox still has the others. The
// last line only comes once there are no others, and nothing is sent twice. While a listing is
// being sent, they all wait.
pub spec fn Output.was_taken(self, before: Outbox, after: Outbox) -> Bool {
  after.ending == before.ending
    and if before.listing is not none and before.reply is none {
      @ending is none and after.queued() == before.queued()
    } else if after.queued().is_empty() {
      @ending == (if before.listing is none { before.ending } else { none })
        and @text.bytes
          == before.queued() + (if @ending is some(ending) { ending.line.bytes } else { [] })
        and after.is_drained()
    } else {
      @ending is none and not @text.is_empty() and @text.bytes + after.queued() == before.queued()
    }
}

pub fn Outbox.take_output(edit self) -> Output {
  claim result.was_taken(old self, self)

  if @reply is none and edit @listing is some(due) {
    piece = due.next_piece()
    if piece.ends_with("\n") { @listing = none }
    return Output { text: piece, ending: none }
  }

  var end = @first_chunk, size = 0
  while end < @end_chunk and (size == 0 or size + @chunks.at(end).size <= max_output_size) {
    size += @chunks.at(end).size
    end += 1
  }

  ending = if @listing is none { @ending } else { none }
  last_line = ending?.line else ""

  // A slow client holds on to this text, which could take twice its size if it were left to grow.
  var text = ""
  text.reserve(size + @newest.size + last_line.size)
  for position in @first_chunk..end {
    invariant text.bytes == joined(@chunks, @first_chunk, position)

    text.add(@chunks.at(position))
  }

  if end < @end_chunk {
    @remove_chunks(end, size)
    return Output { text, ending: none }
  }

  text.add(@newest)
  text.add(last_line)
  self = Outbox { listing: @listing, ending: @ending }
  Output { text, ending }
}

// Removes the chunks before `end`, which have `size` bytes.
fn Outbox.remove_chunks(edit self, end: Size, size: Int) {
  proved require @first_chunk <= end <= @end_chunk
  claim joined(old @chunks, old @first_chunk, end) + @queued() == (old self).queued()

  for position in @first_chunk..end { @chunks.remove(position) }

  proof joined_in_two(old @chunks, @chunks, @first_chunk, end, @end_chunk)
  @first_chunk = end
  @backlog -= size
  if @reply is some(reply) and reply.position < end {
    @backlog += reply.size
    @reply = none
  }
}

proof fn joined_in_two(chunks: Chunks, rest: Chunks, first: Int, middle: Int, end: Int) {
  require first <= middle <= end
  require every later: Int {
    later < middle or identical(rest.get(later), chunks.get(later))
  }

  decreases end - middle
  claim joined(chunks, first, middle) + joined(rest, middle, end) == joined(chunks, first, end)

  if middle < end { joined_in_two(chunks, rest, first, middle, end - 1) }
}
