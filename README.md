# Rover Channels by Name

A test rover sends its telemetry as tightly packed binary records, but the engineers who check its commands want measurements by name. This broker stands between them, over TCP. It unpacks each record by a *dictionary*, and gives each subscriber just the measurements that it asked for, raw or in useful units.

You can subscribe to a measurement from every record, watch for it to change or cross a limit, or read its latest value. Each record is decoded once for everyone, by a *plan* that reads only what the current subscribers need.

## Trying it
From this folder, build the broker and start it with the sample dictionary:

    stet build
    tmp/main --listen 127.0.0.1:7000 --dictionaries dictionaries

Then, in another bash, connect a subscriber as 3 and a rover as 4. The rover sends one record, in which it's driving:

    exec 3<>/dev/tcp/127.0.0.1/7000 4<>/dev/tcp/127.0.0.1/7000
    echo 'SUB cal battery wheel.current' >&3; head -1 <&3
    printf 'PUBLISH\n\x00\x07\x00\x01\x50\x03\x83\x06\x40' >&4
    head -1 <&3

That prints the subscriber's reply, and then its measurements:

    OK
    DATA 1 v1 battery=12:V wheel[0].current=-1.25:A wheel[1].current=0.5:A

There's no sign-in, so listen only where you trust everyone who can connect.

## Dictionaries
Each `.dict` file in the folder describes one version of the records. To add a version while the broker runs, add its file and send SIGHUP. This is dictionaries/rover-1.dict:

    version 1

    table volts V 0:0 2048:24 4095:33.6
    table amps A -1000:-5 1000:5

    field mode u2              # 0 parked, 1 driving, 2 drilling
    field battery u12 volts

    when mode 1
      group wheel 2
        field current s11 amps
      end
    end

    when mode 2
      spare 3
      field taps u3
      group tap taps
        field force s10
      end
    end

| Line | Meaning |
|-|-|
| `version NUMBER` | Comes first. From 0 to 65535. |
| `field NAME TYPE [TABLE]` | The next bits, highest first. `u1` to `u64` are unsigned, and `s1` to `s64` are two's complement. |
| `spare BITS` | Bits that mean nothing. |
| `when FIELD VALUE...` … `end` | Present only if the field has one of these values. Otherwise it takes up no bits. |
| `group NAME COUNT` … `end` | Repeated COUNT times, which is a number or an unsigned field. Its fields are named `NAME.field`. |
| `table NAME UNIT RAW:AMOUNT...` | Two or more points, in rising raw order, joined by straight lines. Amounts have up to six decimal places, and a unit has up to 64 bytes. |

Blocks can be nested. A mode or a count has to come earlier in the same block or in one around it, and a table has to come before the fields that use it.

**The dictionaries may count up to a sixth of the broker's memory** (`STET_MEMORY`, or else the container's or the machine's). Each version counts 1,000 bytes, 100 for each word in its file outside comments, and the length of each field's and group's full name. No file may be longer than that sixth either. So 256 MiB takes 35 versions of 4,000 fields like `field channel_1234 u8`, and 1 GiB takes 143.
- At the start, a broker with more says that they're too large, and exits with 2. One with under 256 MiB starts anyway, but then the rover can be disconnected for want of memory.
- A reload that would pass the limit, or that has no room to read the files just then, is logged and adds no version.

## The protocol
A command is one line, and its reply is one line that begins with `OK` or `ERR`.

| Command | What it does |
|-|-|
| `SUB raw NAME...`, `SUB cal NAME...` | Asks for raw or calibrated values, in every version that has those names. A field in a group brings all its repeats. |
| `UNSUB raw NAME...`, `UNSUB cal NAME...` | Stops them. |
| `WATCH FORM NAME` | Reports a value that differs from the last one that this watch reported. FORM is `raw` or `cal`. |
| `WATCH FORM NAME by STEP` | Reports one that's at least STEP from the last one that it reported. |
| `WATCH FORM NAME within LOW HIGH` | Reports one whose state differs from the last one's: `low`, `ok` (both limits included), `high` or `unknown`. |
| `UNWATCH FORM NAME` | Ends that watch, if there is one. |
| `READ FORM NAME...` | Gives the current values straight away. |
| `VERSIONS` | Lists the loaded versions. |
| `FIELDS VERSION` | Lists a version's fields, with their types and units. |
| `PLAN VERSION` | Lists the fields that are being extracted: the wanted and the watched ones, the modes and the counts. |
| `STATUS` | Counts the accepted and the rejected records. |
| `PUBLISH` | Makes this a rover's connection from now on. |

The errors are `bad-arguments`, `unknown-name NAME`, `no-table NAME`, `wrong-unit NAME`, `too-many-names`, `no-record`, `data-too-long` and `unknown-version`. A command gets the first of those that applies, and of two bad names the earlier. A command that fails changes nothing, and doesn't end the connection.

**A subscriber** gets `DATA NUMBER vVERSION NAME=VALUE...` for each record that has something it wants. Accepted records are numbered from 1. A raw value is a whole number. A calibrated one is `AMOUNT:UNIT`, or else `below-table`, `above-table` or `no-table`. A change of interests applies to exactly the lines after its `OK`.

**A watch** gives `EVENT NUMBER vVERSION ITEM...` for each record with something to report, after any `DATA` line. Items are written and ordered as in `DATA`, and a `within` item has its state in front. So `WATCH cal wheel.current within -4:A 4:A` might give:

    EVENT 1 v1 ok:wheel[0].current=0.5:A ok:wheel[1].current=4:A
    EVENT 2 v1 high:wheel[1].current=4.005:A

- With `raw`, a step or a limit is a whole number. With `cal` it's `AMOUNT:UNIT`, and some loaded version has to have the name in that unit. Both have a table's forms and ranges. A step is above zero, and LOW is no higher than HIGH and in the same unit.
- Each repeat in a group is followed by itself, and its first value after the `OK` is always reported. A watch follows every accepted record, from every rover and version. A record without the field or the repeat makes it forget nothing.
- Values are compared as they're shown. `below-table`, `above-table`, `no-table` and an amount in another unit are `unknown` to `within`. If the new or the last reported value is one of those, `by` reports any difference.
- A connection has one watch for each form and name, and another `WATCH` starts it afresh. Watches and subscriptions don't affect each other, but everywhere else a watch counts as a subscription.

**A connection's names** are limited. It may have 8,192 subscriptions and watches in all, one for each form and name. Counted in the same way, their names may have 256 KiB (262,144 bytes) in all. A `SUB` or a `WATCH` that would pass either limit gets `ERR too-many-names`. Repeating a subscription or replacing a watch adds nothing, and ending one frees its room.

**A reader** gets `OK NUMBER vVERSION ITEM...`, for the latest accepted record from any rover. Items are written and ordered as in `DATA`, once each. So after the record in "Trying it", `READ cal wheel.current battery` gives:

    OK 1 v1 battery=12:V wheel[0].current=-1.25:A wheel[1].current=0.5:A

- Only that record's values are current. A name that it lacks is left out, even if an earlier record had it, and even if that leaves no items.
- The error is `no-record` if none has been accepted yet, and `data-too-long` if the reply would be over 1 MiB with its newline.
- The reply comes after the connection's lines for that record, and before those for later ones.
- A `READ` needs no subscription and isn't one. It doesn't affect `PLAN`, `STATUS` or any watch.

**Two limits** end a subscriber at a record. It gets all its earlier lines, no part of that record's, and then a `BYE`. The record is still accepted, and everyone else gets their lines.
- A connection's watches may remember 4,096 values, one for each form and repeat seen. Ending or replacing a watch frees its values. A record that would pass that gives `BYE too-many-values`.
- Otherwise, a record's `DATA` and `EVENT` lines may have up to 1 MiB (1,048,576 bytes) together, counting their newlines. Longer ones give `BYE data-too-long`.

**A rover** sends each record after its size in two bytes, highest first. A record is its version, in two bytes as well, and then its fields, padded to a whole byte. The rover has to read the replies, of which there's one for each record: `OK NUMBER`, or `ERR` and one of `no-version`, `unknown-version`, `too-short`, `too-long` and `too-large` (over 8,192 bytes).

**When the broker ends a connection,** it first sends the lines that are waiting, and then `BYE` and a reason: `bad-command`, `too-long` (a line of over 8,192 bytes), `data-too-long`, `too-many-values`, `too-slow` (a record found it 4 MiB behind, which always drops it), `timed-out`, `full` or `shutting-down`. A command or a record that gets no reply before the `BYE` wasn't carried out, and no command's reply gets a client dropped.

A client that keeps reading gets all those lines, whatever it sends meanwhile. It has at least 60 seconds for that, or 4 at a shutdown. There are three exceptions:
- Any client that goes 60 seconds without reading what it's being sent is cut off, even if those seconds began before its `BYE`.
- A client that's turned away is sent `BYE full` at once, and isn't waited for, so its later sends can fail.
- A client that's stuck in a send of many megabytes, and so isn't reading, isn't waited for either, and can lose its lines.

**At SIGTERM** the broker accepts no more records, and exits with 0 within 5 seconds, or as soon as its clients have closed.
- A rover gets the reply to each record that was judged, and then `BYE shutting-down`. Its later records get no reply and no number, so those are the ones to send again.
- A subscriber gets its lines for every accepted record, and then `BYE shutting-down`. It has 4 seconds to take them. If it's slower, it gets `BYE too-slow` or its connection just ends, and the others lose nothing.

## What you can still run into
- **A record has no time limit.** A thousand watchers that each follow thousands of values can keep the rover waiting for seconds.
- **A dictionary that's cut short may load.** If `field b s12` has become `field b s1`, it's still a dictionary, and that version's real records are then rejected or misread. A reload never changes a version, so only a restart corrects it. Finish writing a file before you send SIGHUP.
- **Only `STATUS` shows a subscriber that records are being rejected.** If the rover moves to a version that isn't loaded, the lines just stop, a watch's last word may stay `ok`, and `READ` goes on giving the old values.
- **A small broker may have no room for a new version.** One with under 256 MiB starts even if its dictionaries count over a sixth of that, but it then can't add a version without a restart. In a broker that small, stalled clients with thousands of names can also get the rover disconnected.

## What's proved
The proofs begin with a parsed command, or with a record's bytes and its parsed dictionary. They end at each client's *outbox*, which holds the lines that are waiting to be sent to it. They trust Stet's library, and are about work that has the memory and the time to finish.

- **Records.** Until the broker stops, a record is accepted exactly when it's within the size limit, names a loaded version, and has the length that this version calls for. A rejected record gives no subscriber anything, and changes no watch.
- **Values.** A raw value is exactly what its bits say, and never comes from a block that the record's mode leaves out. A calibrated amount is within half a millionth of its table's line, and there's none outside the table.
- **Subscriptions.** An accepted record gives a client every value that it asked for, in order, and no others, whatever anyone else wants. If that would pass one of the client's limits, it gets none of the record's lines, and a `BYE`.
- **Watches.** Each kind of watch reports exactly what the list of commands says, for each repeat by itself. A state is only `ok` if the value is within the limits, in their unit.
- **Reading.** A `READ` of known names gives just the items that a subscriber would get of the latest accepted record, unless there's none or the reply would be too long. It changes nothing but the reader's own outbox.
- **Commands.** `SUB`, `UNSUB`, `WATCH` and `UNWATCH` succeed exactly when their names and unit are known and there's room, and then change just what they name. No command affects another client's outbox, subscriptions or watches, and no reply gets a client dropped.
- **Limits.** A connection never has over 8,192 subscriptions and watches, 256 KiB of their names or 4,096 remembered values, and a record never adds over 1 MiB to its outbox.
- **Order.** An outbox gives out each line once, in order, with no silent gap, and its `BYE` comes last. Once any outbox has `BYE shutting-down`, no more records are accepted.
- **Reloads.** Loading the folder again never changes a version that's already there, and never adds one that leaves the dictionaries' count over the limit that it's given.

Indexes, arithmetic, a table's rising points and the memory for each change are checked as the broker runs. If such a check fails, the broker drops that whole change, and ends the connection that asked for it or logs that the reload failed.

## What's only tested
- **Parsing** of dictionaries and commands is only tested, as is refusing to start on a bad folder. A model rover packs records for made-up dictionaries, and every line is compared with what it packed.
- **Some of the wording** is only tested: a rover's replies, the reasons for refusing a name, an amount's trailing zeros and ties, and the replies to `VERSIONS`, `FIELDS`, `PLAN` and `STATUS`. So is the place of a `FIELDS` or `PLAN` reply among the other lines.
- **That a line reaches its client** is only tested, like all else between a socket and the broker. That includes splitting the input into commands and records, the 4 MiB backlog, the time limits, ending a client's interests when it goes, and what SIGHUP and SIGTERM do.
- **That there's enough memory** is only tested, as are counting a dictionary and setting its limit. The tests fill a broker of 256 MiB or 1 GiB with all the dictionaries that it allows, and with the worst clients that we could build.
- **That the rover is answered on time** is only tested, and so is that a plan reads no more than it has to.

To check all this, run `stet prove --thorough`, and then `stet test --thorough --scripts`. The tests in src/scenes run the whole broker on a simulated network, and the scripts in test/ run the built program. Those in slow/ take minutes, so they're run by hand.

## The code
A module whose name ends in `_meaning` or `_scope` defines the terms of another's claims, and layout_lemmas helps with the proofs.

| In src/ | Has |
|-|-|
| raw, calibration, item | One value's bits, its conversion, and its text |
| layout | Unpacking a record, and narrowing a layout to the fields that are wanted |
| dictionary, catalog, folder | Parsing and keeping the dictionaries, within their share of the memory |
| command, record, literal | What comes in, and the numbers and units that commands and dictionaries share |
| wants, planner | What each client has asked for, and keeping the plans in step with that |
| plan, audience, pace | The extraction plans, who gets each field, and how often plans may be rebuilt |
| share | Dividing a record's values among the `DATA` lines |
| watch, events | A watch's rule, and what a connection's watches remember and report |
| current, listing | The replies to `READ`, and to `FIELDS` and `PLAN` |
| broker, broker_delivery, outbox | The shared state, giving out a record's lines, and the lines that are waiting |
| talk, main, shutdown | Connections, starting up and shutting down |
