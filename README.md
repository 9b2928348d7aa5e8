# Rover Channels by Name

A TCP broker that unpacks tightly packed rover telemetry, and gives each subscriber just the named measurements that it wants, raw or in useful units: from every record, or only when they change or cross a limit. Each record is decoded once for them all, by a plan that reads only what the current subscribers need. Anyone can also read the latest record's values, without waiting for the next.

## Trying it
    stet build
    tmp/main --listen 127.0.0.1:7000 --dictionaries dictionaries

Then, in another bash, connect a subscriber and a rover:

    exec 3<>/dev/tcp/127.0.0.1/7000 4<>/dev/tcp/127.0.0.1/7000
    echo 'SUB cal battery wheel.current' >&3; head -1 <&3
    printf 'PUBLISH\n\x00\x07\x00\x01\x50\x03\x83\x06\x40' >&4
    head -1 <&3

The subscriber gets `OK`, and then:

    DATA 1 v1 battery=12:V wheel[0].current=-1.25:A wheel[1].current=0.5:A

There's no sign-in, so listen only where you trust everyone who can connect.

## Dictionaries
Each `.dict` file in the folder describes one version of the records. To add a version while the broker runs, add its file and send SIGHUP. This is dictionaries/rover-1.dict:

    version 1

    table volts V 0:0 2048:24 4095:33.6
    table amps A -1000:-5 1000:5

    field mode u2              # 0 parked, 1 driving, 2 drilling
    field battery u12 volts

    when mode 1
      group wheel 2
        field current s11 amps
      end
    end

    when mode 2
      spare 3
      field taps u3
      group tap taps
        field force s10
      end
    end

| Line | Meaning |
|-|-|
| `version NUMBER` | Comes first. From 0 to 65535. |
| `field NAME TYPE [TABLE]` | The next bits, highest first. `u1` to `u64` are unsigned, and `s1` to `s64` are two's complement. |
| `spare BITS` | Bits that mean nothing. |
| `when FIELD VALUE...` … `end` | Present only if the field has one of these values. Otherwise it takes up no bits. |
| `group NAME COUNT` … `end` | Repeated COUNT times, which is a number or an unsigned field. Its fields are named `NAME.field`. |
| `table NAME UNIT RAW:AMOUNT...` | Two or more points, in rising raw order, joined by straight lines. Amounts have up to six decimal places, and a unit has up to 64 bytes. |

Blocks can be nested. A mode or a count has to come earlier in the same block or in one around it, and a table has to come before the fields that use it.

**The dictionaries may count up to a sixth of the broker's memory** (`STET_MEMORY`, or else the container's or the machine's). Each version counts 1,000 bytes, 100 for each word in its file outside comments, and the length of each field's and group's full name. No file may be longer than that sixth either. So 256 MiB takes 35 versions of 4,000 fields like `field channel_1234 u8`, and 1 GiB takes 143.
- At the start, a broker with more says that they're too large, and exits with 2. One with under 256 MiB starts anyway, but then the rover can be disconnected for want of memory.
- A reload that would pass the limit, or that has no room to read the files just then, is logged and adds no version.

## The protocol
A command is one line, and its reply is one line that begins with `OK` or `ERR`.

| Command | What it does |
|-|-|
| `SUB raw NAME...`, `SUB cal NAME...` | Asks for raw or calibrated values, in every version that has those names. A field in a group brings all its repeats. |
| `UNSUB raw NAME...`, `UNSUB cal NAME...` | Stops them. |
| `WATCH FORM NAME` | Reports a value that differs from the last one that this watch reported. FORM is `raw` or `cal`. |
| `WATCH FORM NAME by STEP` | Reports one that's at least STEP from the last one that it reported. |
| `WATCH FORM NAME within LOW HIGH` | Reports one whose state differs from the last one's: `low`, `ok` (both limits included), `high` or `unknown`. |
| `UNWATCH FORM NAME` | Ends that watch, if there is one. |
| `READ FORM NAME...` | Gives the current values straight away. |
| `VERSIONS` | Lists the loaded versions. |
| `FIELDS VERSION` | Lists a version's fields, with their types and units. |
| `PLAN VERSION` | Lists the fields that are being extracted: the wanted and the watched ones, the modes and the counts. |
| `STATUS` | Counts the accepted and the rejected records. |
| `PUBLISH` | Makes this a rover's connection from now on. |

The errors are `bad-arguments`, `unknown-name NAME`, `no-table NAME`, `wrong-unit NAME`, `too-many-names`, `no-record`, `data-too-long` and `unknown-version`. A command gets the first of those that applies, and of two bad names the earlier. A command that fails changes nothing, and doesn't end the connection.

**A subscriber** gets `DATA NUMBER vVERSION NAME=VALUE...` for each record that has something it wants. Accepted records are numbered from 1. A raw value is a whole number. A calibrated one is `AMOUNT:UNIT`, or else `below-table`, `above-table` or `no-table`. A change of interests applies to exactly the lines after its `OK`.

**A watch** gives `EVENT NUMBER vVERSION ITEM...` for each record with something to report, after any `DATA` line. Items are written and ordered as in `DATA`, and a `within` item has its state in front. So `WATCH cal wheel.current within -4:A 4:A` might give:

    EVENT 1 v1 ok:wheel[0].current=0.5:A ok:wheel[1].current=4:A
    EVENT 2 v1 high:wheel[1].current=4.005:A

- With `raw`, a step or a limit is a whole number. With `cal` it's `AMOUNT:UNIT`, and some loaded version has to have the name in that unit. Both have a table's forms and ranges. A step is above zero, and LOW is no higher than HIGH and in the same unit.
- Each repeat in a group is followed by itself, and its first value after the `OK` is always reported. A watch follows every accepted record, from every rover and version. A record without the field or the repeat makes it forget nothing.
- Values are compared as they're shown. `below-table`, `above-table`, `no-table` and an amount in another unit are `unknown` to `within`. If the new or the last reported value is one of those, `by` reports any difference.
- A connection has one watch for each form and name, and another `WATCH` starts it afresh. Watches and subscriptions don't affect each other, but everywhere else a watch counts as a subscription.

**A connection's names** are limited. It may have 8,192 subscriptions and watches in all, one for each form and name. Counted in the same way, their names may have 256 KiB (262,144 bytes) in all. A `SUB` or a `WATCH` that would pass either limit gets `ERR too-many-names`. Repeating a subscription or replacing a watch adds nothing, and ending one frees its room.

**A reader** gets `OK NUMBER vVERSION ITEM...`, for the latest accepted record from any rover. Items are written and ordered as in `DATA`, once each. So after the record in "Trying it", `READ cal wheel.current battery` gives:

    OK 1 v1 battery=12:V wheel[0].current=-1.25:A wheel[1].current=0.5:A

- Only that record's values are current. A name that it lacks is left out, even if an earlier record had it, and even if that leaves no items.
- The error is `no-record` if none has been accepted yet, and `data-too-long` if the reply would be over 1 MiB with its newline.
- The reply comes after the connection's lines for that record, and before those for later ones.
- A `READ` needs no subscription and isn't one. It doesn't affect `PLAN`, `STATUS` or any watch.

**Two limits** end a subscriber at a record. It gets all its earlier lines, no part of that record's, and then a `BYE`. The record is still accepted, and everyone else gets their lines.
- A connection's watches may remember 4,096 values, one for each form and repeat seen. Ending or replacing a watch frees its values. A record that would pass that gives `BYE too-many-values`.
- Otherwise, a record's `DATA` and `EVENT` lines may have up to 1 MiB (1,048,576 bytes) together, counting their newlines. Longer ones give `BYE data-too-long`.

**A rover** sends each record after its size in two bytes, highest first. A record is its version, in two bytes as well, and then its fields, padded to a whole byte. The rover has to read the replies, of which there's one for each record: `OK NUMBER`, or `ERR` and one of `no-version`, `unknown-version`, `too-short`, `too-long` and `too-large` (over 8,192 bytes).

**When the broker ends a connection,** it first sends the lines that are waiting, and then `BYE` and a reason: `bad-command`, `too-long` (a line of over 8,192 bytes), `data-too-long`, `too-many-values`, `too-slow` (a record found it 4 MiB behind, which always drops it), `timed-out`, `full` or `shutting-down`. A command or a record that gets no reply before the `BYE` wasn't carried out, and no command's reply gets a client dropped.

A client that keeps reading gets all those lines, whatever it sends meanwhile. It has at least 60 seconds for that, or 4 at a shutdown. There are three exceptions:
- Any client that goes 60 seconds without reading what it's being sent is cut off, even if those seconds began before its `BYE`.
- A client that's turned away is sent `BYE full` at once, and isn't waited for, so its later sends can fail.
- A client that's stuck in a send of many megabytes, and so isn't reading, isn't waited for either, and can lose its lines.

**At SIGTERM** the broker accepts no more records, and exits with 0 within 5 seconds, or as soon as its clients have closed.
- A rover gets the reply to each record that was judged, and then `BYE shutting-down`. Its later records get no reply and no number, so those are the ones to send again.
- A subscriber gets its lines for every accepted record, and then `BYE shutting-down`. It has 4 seconds to take them. If it's slower, it gets `BYE too-slow` or its connection just ends, and the others lose nothing.

## What you can still run into
- **A record has no time limit.** A thousand watchers that each follow thousands of values can keep the rover waiting for seconds.
- **A dictionary that's cut short may load.** If `field b s12` has become `field b s1`, it's still a dictionary, and that version's real records are then rejected or misread. A reload never changes a version, so only a restart corrects it. Finish writing a file before you send SIGHUP.
- **Only `STATUS` shows a subscriber that records are being rejected.** If the rover moves to a version that isn't loaded, the lines just stop, a watch's last word may stay `ok`, and `READ` goes on giving the old values.
- **A small broker may have no room for a new version.** One with under 256 MiB starts even if its dictionaries count over a sixth of that, but it then can't add a version without a restart.

## What's proved
The proofs begin with a parsed command, or with a record's bytes and its parsed dictionary. They end at each client's *outbox*, which holds the lines that are waiting to be sent to it. Two gaps apply to every rule below:
- **It isn't proved that a line reaches the client.** That's only tested.
- **It isn't proved that there's enough memory or time.** The rules are about work that finishes. That the rover is served, and on time, is only tested.

The proofs also trust Stet's library, and assume that it keeps the broker's state as each change left it.

**Records**
- Until the broker stops, a record is accepted exactly when it's within the size limit, names a loaded version, and has the length that this version calls for. Subscriptions and watches play no part in that verdict.
- A rejected record adds nothing to any outbox, and changes nothing that a watch remembers.
- An accepted record gives each client one `DATA` line with every value that it wants, in order, and no others. If it wants none, there's no line. What other clients want makes no difference.
- If a record would take a client past 1 MiB of lines or 4,096 remembered values, that client is given none of the record's lines. It's given that limit's `BYE`, unless it already has another.
- A record adds at most 1 MiB to an outbox, and at most 1 MiB is gathered for one `DATA` line.
- A raw value is exactly what its bits say, for every width, sign and position.
- No value comes from a block that its mode leaves out. A mode or a count always comes from the same record, and from the same repeat of each group around it.
- A calibrated amount is exact at a table's points. Between two of them it's within half a millionth of their line, and outside the table it's `below-table` or `above-table`. Dropping an amount's trailing zeros, and rounding a tie to even, are only tested.

**Watches**
- An accepted record gives a watcher one `EVENT` line, behind its `DATA` line, with just the values that its watches report, in order. If there are none, there's no line.
- Each value is judged against the last one that was reported for the same name, form and repeat. A record changes what a watch remembers only by reporting a value.
- The three kinds of watch report exactly what the list of commands says, and always report a first value. Of two values in a row, a plain watch reports the second just when it differs, and `within` just when its state does. No watch reports the same value twice in a row.
- A state is only `ok` if the value is within the limits, and for `cal` only if the record's own table gives it an amount in the limits' unit.
- A connection's watches never remember more than 4,096 values.
- `WATCH` and `UNWATCH` succeed exactly when the name is known (as for `SUB`), some version has it in the watch's unit if there is one, and there's room for a new watch. They then change just that watch, and forget just its values. Reading a step or a limit from the command is only tested.

**Subscribers**
- `SUB` and `UNSUB` succeed exactly when each name is in a loaded version, with a table for `cal`, and there's room for a `SUB`'s new names. They then change just the subscriptions that they name, and the `OK` goes behind every earlier line.
- A subscription or a watch only starts or ends by its own command, if that succeeds, or ends when its client leaves. No other command, record or reload does that, or makes a watch forget anything. That `PUBLISH` or a `BYE` counts as leaving is only tested.
- A connection never has more than 8,192 subscriptions and watches, or 256 KiB of their names.
- A client that joins, leaves, sends a command or is sent its lines never affects another's outbox, subscriptions or watches. Leaving removes its own, and a new client starts with none.
- A command is only carried out while its client's outbox has room and hasn't ended. Its reply never adds to the backlog that decides whether the outbox is full, and only `PUBLISH` or a line that isn't a command ends it.
- An outbox gives out each line once, in order, and with no silent gap. A record's line that finds it full ends it. It then takes no more, and gives out all the earlier lines and a last one, such as `BYE too-slow`. That it's full at 4 MiB, the memory that it takes, and how a reply to `FIELDS` or `PLAN` goes out between its lines, are only tested.
- All that's taken from an outbox is handed to the connection, once, before any more is taken.

**Readers**
- The broker keeps the latest accepted record, with its number. A rejected record, a command or a reload never changes them.
- A `READ` is refused if a `SUB` wouldn't know its names. Otherwise it gets `ERR no-record` if there's no record yet, or `ERR data-too-long` if the reply would be over 1 MiB.
- Any other `READ` gets that record's number and version, and byte for byte the items that a subscriber to those names would get of it. The reply goes behind all the client's earlier lines.
- A `READ` changes nothing but the reader's own outbox.

**Shutting down**
- `BYE shutting-down` goes behind all the lines in a client's outbox. Once it's in any outbox, no more records are judged, numbered or counted.
- The broker's own code never has any `BYE` sent without the lines that are waiting. That the server library doesn't do so by itself is only tested.

**Dictionaries**
- A mode or a count means the nearest field of that name, of those that the parser has noted for the blocks around it. No two fields of a version have the same full name.
- Loading the folder again never changes a version that's already there. That SIGHUP loads it on top of the broker's own versions, and then uses the result, is only tested.
- Loading the folder never takes the dictionaries' total count past the limit that it's given, or adds to a total that's already past it. How a file is counted, and that the limit is a sixth of the memory, are only tested.
- A second dictionary of one version is accepted only if its fields, their tables and its layout are all the same. That a different one stops the start or the reload is only tested.

## What's checked at run time
A check that fails is a panic. A panic over a command or a record drops that whole change, and ends the connection that sent it. A panic in a reload is logged, and adds no version.
- Indexes, arithmetic, that a repeat's number fits in 16 bits, that a client has an outbox and a watcher a memory, and that the latest record still fits a loaded version. Only reading a raw value, converting one and finding a field by name are proved never to panic.
- That there's memory for a change. Under 256 MiB, a rover can be disconnected by large dictionaries, or by a stalled client with thousands of names in every place.
- That a calibration table's raw values rise, as each table is built.

## What's only tested
- That a parsed dictionary has the fields, widths, modes, counts and tables that its file gives. A model rover packs records for made-up dictionaries, and every line is compared with what it packed. A model of watches, and the replies to `READ`, are compared in the same way.
- Parsing commands, the reason that an `ERR` gives for a name or a limit on names, and the replies to `VERSIONS`, `FIELDS`, `PLAN` and `STATUS`. That a plan reads no more than it has to.
- The code between a socket and the broker, on a simulated network: framing, a rover's replies, using the right client's id, waking a subscriber, and leaving when a connection ends. Slow subscribers, clients that act at once, time limits and reloading are tested there too.
- That SIGTERM stops the broker, that the last lines and replies then arrive, and that it exits in time. Those are tested on the simulated network, with clients in drawn states, and against the built program (test/shutdown.py).
- That each `BYE` arrives behind its lines, whatever the client sends (test/goodbyes.py), and even after 55 s (slow/late_goodbyes.py).
- That the rover is answered within a second while clients change their interests (test/changing_interests.py).
- Against the built program (test/run.py): the largest record, reading it, 100 subscribers, 100 watchers, that neither a long backlog nor 4,096 remembered values slow the broker, that a burst of records or of `READ`s leaves other connections their turn, and starting on a port that's taken.
- Against the built program with little memory (test/full.py): `BYE full`, and that a rover carries on when every other client has stopped reading, with a whole backlog of lines of up to 1 MiB, or wants lines of up to 260 MB. That a rover may then pause partway through a record.
- The same with watchers that each remember 4,096 values, and with the largest dictionary at 256 MiB (test/full_of_watchers.py).
- The same with clients that stall on the longest replies to `READ`, and with one that reads the largest record (test/full_of_readers.py).
- The same at 256 MiB with watchers that each have 8,192 names, as subscriptions (test/full_of_names.py) or as watches (slow/full_of_watches.py).
- That the rover carries on at 256 MiB with all the dictionaries that are allowed, and the worst of those clients in every place (test/full_of_everything.py), and at 1 GiB (slow/full_of_everything_at_1g.py). That the limit leaves room for 30 and 100 large versions (test/large_dictionaries.py).
- That no kind or size of file makes a reload end the broker or a connection (test/reloads.py).

The scripts in slow/ are run by hand.

## The code
| In src/ | Has |
|-|-|
| raw, calibration | One value's bits, and its conversion |
| layout | Unpacking a record, and narrowing a layout. layout_meaning defines what it has to do, layout_scope rules out stale modes and counts, and layout_lemmas helps with the proofs |
| dictionary, catalog, folder | Parsing and keeping the dictionaries, within their share of the memory. dictionary_scope says what the parser keeps true |
| plan, planner | The extraction plans, and keeping them current. plan_meaning defines what a subscriber has to be told |
| current, listing | What a `READ` is told of the latest record, and the replies to `FIELDS` and `PLAN` |
| watch, events | A watch's rule, and what a connection's watches remember and report. events_meaning defines what they have to report |
| record, command, outbox, broker | What comes in, what goes out, and the shared state. broker_delivery gives out a record's lines, and broker_meaning has the terms for its claims |
| talk, main | Connections, starting up and shutting down |
