# Reviews

## 2027-01-09, of 8f19347
All of this was run against `stet build`'s program, over loopback, on a machine with 4 cores and 24 GiB. No wrong value was found. The bugs are in ending a connection, and in large brokers.

### Bugs, worst first
Below, a dictionary "of N channels" has the fields `channel_0` to `channel_<N-1>`, each a `u8`.

**1. A subscriber that's behind loses its last lines and its `BYE` if it sends a command.**
- Input: the sample dictionary. A sends `SUB raw battery`, reads the `OK`, and stops reading. The rover sends 8,000 parked records with a battery of 7, and gets 8,000 `OK`s. Send SIGTERM. A sends `READ raw mode` 2.5 s later, and from 2.7 s reads as fast as it can.
- Right: 8,000 `DATA` lines and `BYE shutting-down`. README.md gives a subscriber 4 seconds to take them, and by rule 11 a `READ` changes nobody's lines.
- Seen: 5,623 lines, and then a reset. The broker had already exited, with 0. Without the `READ`, A gets all 8,000 and the `BYE`.
- It happens without a shutdown too. The dictionary is `version 1`, `field n u16`, `group g n`, `field X u1`, `end`, where X is 20 letters. A sends `SUB raw g.X`. The rover sends 80 records with an n of 100, and one with 60,000. A reads ten lines a second, and sends `READ raw n` every 3 s. README.md promises "all its earlier lines" and `BYE data-too-long`. A got 66 lines, part of the next, and no `BYE`. Without the `READ`s it gets all 80 and the `BYE`.

**2. SIGHUP crashes a broker whose dictionaries take about a third of its memory.**
- Input: `STET_MEMORY=256M`, and 100 versions of 4,000 channels. The rover sends one record of each version, and all are accepted. Nobody else connects. Send SIGHUP, with the folder unchanged.
- Right: the broker carries on. NOTES.md says that a reload only adds versions, and that one that fails is logged and adds none. README.md says that a panic only ends the connection that made the change.
- Seen: the process exits with 101 and "the shared state can't grow, because the process is near its memory limit". It had peaked at 123 MiB before the signal. Every connection, the latest record and the numbering go with it.
- It also crashed at 256M with 70 versions and 14 subscribers to every channel, and at 64M with 30 versions and no client or record at all. It didn't at 256M with 50 versions and those subscribers.

**3. Subscribers that keep up can shut the rover out of a 256 MiB broker with many versions.**
- Input: the same 100 versions, at `STET_MEMORY=256M`. 14 clients each subscribe to all 4,000 channels, raw, and read every line before the next record. The rover sends one record of each version.
- Right: `OK 1` to `OK 100`, as it gets with no subscribers (rule 4). README.md only warned of this below 256 MiB.
- Seen: the rover is reset at its 89th record, with the same panic. It reconnects, and is reset again for a record of the first version, which was accepted before. With 80 versions it isn't reset.

**4. Setting up watches while the rover sends takes over a minute, and holds up the rover.**
- Input: one version of 8,000 channels. 100 clients each have 50 watches, on different channels. The rover sends the same record 50 times a second, and the broker keeps up easily. A new client sends `WATCH raw channel_0` to `channel_3999`, each after the last one's `OK`.
- Right: a second or two, with the rover answered on time ("a live rover must never be held up"). It takes 0.5 s if the rover is quiet, and 1.4 s at 10 records a second.
- Seen: 73 s, and the rover's replies fell 1,372 records (27 s) behind. With the commands sent all at once it took 46 s, and they fell 1,176 behind.

**5. A nearly full large broker resets the rover after 10 s of work on one record.**
- Input: no `STET_MEMORY`, which leaves room for over 1,500 connections here. One version has 65,520 `u1` fields, with names of about 75 letters. The rover sends a record, which is accepted. 1,500 clients each subscribe to 100 fields and watch the same 100. The rover sends the record again.
- Right: `OK 2` (rule 4). Every documented limit is met, and the broker peaks at 138 MiB.
- Seen: no reply for 10 s, and then a reset. The same happens when it reconnects, and `STATUS` counts neither record.
- So it does when 1,500 clients each watch a calibrated `u12` with 4,096 repeats inside 32 groups. With 1,000 of them a record takes 6 to 8 s. A slower machine would need fewer clients.

### For the owner to decide
Each of these was seen, and is documented or looks deliberate.
- **Small brokers.** With stalled clients that have 8,192 names each, the rover is reset at 32 and 64 MiB, and not at 96, as NOTES.md's open question says.
- **`READ` with two rovers.** One record from a second rover, in a version without `battery`, leaves `READ raw battery` with no items. Nor does a reply say how old its record is.
- **A dictionary that's cut short can load for good.** A file whose last line was cut from `field b s12` to `field b s1` loaded at SIGHUP, and that version's real records were then rejected. The whole file was refused at the next SIGHUP, which also kept a new version from loading. Only a restart mends it.
- **Strangers.** Anyone who can connect can publish, or take every place with quiet subscriptions, so that the rover gets `BYE full`.
- **A record that's sent twice counts twice,** so a rover that's reset can't safely send its unanswered records again.

### What else was tried
- A separate model, on 1,800 made-up dictionaries and 120,000 steps: nested modes and counts, widths up to 64, tables at their extremes, three versions at once, two rovers, rejected records, and `SUB`, `UNSUB`, `READ` and all three kinds of watch. Every line matched.
- 40 shutdowns in the middle of two rovers' bursts, beside a subscriber that kept sending `READ`s and kept up. Nothing was lost or out of order.
- Records and commands in pieces, half-closed connections, sizes at each side of 8,192 bytes, odd numbers and odd spacing, the 60 s and 10 minute limits, and readers as slow as 1 KB a second.
- Dictionaries with a byte order mark, CR LF, units such as `°C`, and keywords as names. Reloads with the folder missing, replaced or behind a swapped link, with a pipe or a folder named `.dict`, and 60 in a row.
- Two things come from the server library, and aren't counted. A SIGHUP within a millisecond of "listening on" can kill the broker. A client that has sent nothing at all loses its place in a full broker, though NOTES.md says that a quiet one keeps it.
