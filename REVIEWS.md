# Reviews
Bugs 1 to 9 below have been fixed, and the tests have their cases. Bug 5 is tested with a slow dictionary in place of its 1,500 clients, since its first input now takes 0.2 s. Its second still takes seconds, but the rover isn't reset.

## 2027-01-09, of 8f19347
All of this was run against `stet build`'s program, over loopback, on a machine with 4 cores and 24 GiB. No wrong value was found. The bugs are in ending a connection, and in large brokers.

### Bugs, worst first
Below, a dictionary "of N channels" has the fields `channel_0` to `channel_<N-1>`, each a `u8`.

**1. A subscriber that's behind loses its last lines and its `BYE` if it sends a command.**
- Input: the sample dictionary. A sends `SUB raw battery`, reads the `OK`, and stops reading. The rover sends 8,000 parked records with a battery of 7, and gets 8,000 `OK`s. Send SIGTERM. A sends `READ raw mode` 2.5 s later, and from 2.7 s reads as fast as it can.
- Right: 8,000 `DATA` lines and `BYE shutting-down`. README.md gives a subscriber 4 seconds to take them, and by rule 11 a `READ` changes nobody's lines.
- Seen: 5,623 lines, and then a reset. The broker had already exited, with 0. Without the `READ`, A gets all 8,000 and the `BYE`.
- It happens without a shutdown too. The dictionary is `version 1`, `field n u16`, `group g n`, `field X u1`, `end`, where X is 20 letters. A sends `SUB raw g.X`. The rover sends 80 records with an n of 100, and one with 60,000. A reads ten lines a second, and sends `READ raw n` every 3 s. README.md promises "all its earlier lines" and `BYE data-too-long`. A got 66 lines, part of the next, and no `BYE`. Without the `READ`s it gets all 80 and the `BYE`.

**2. SIGHUP crashes a broker whose dictionaries take about a third of its memory.**
- Input: `STET_MEMORY=256M`, and 100 versions of 4,000 channels. The rover sends one record of each version, and all are accepted. Nobody else connects. Send SIGHUP, with the folder unchanged.
- Right: the broker carries on. NOTES.md says that a reload only adds versions, and that one that fails is logged and adds none. README.md says that a panic only ends the connection that made the change.
- Seen: the process exits with 101 and "the shared state can't grow, because the process is near its memory limit". It had peaked at 123 MiB before the signal. Every connection, the latest record and the numbering go with it.
- It also crashed at 256M with 70 versions and 14 subscribers to every channel, and at 64M with 30 versions and no client or record at all. It didn't at 256M with 50 versions and those subscribers.

**3. Subscribers that keep up can shut the rover out of a 256 MiB broker with many versions.**
- Input: the same 100 versions, at `STET_MEMORY=256M`. 14 clients each subscribe to all 4,000 channels, raw, and read every line before the next record. The rover sends one record of each version.
- Right: `OK 1` to `OK 100`, as it gets with no subscribers (rule 4). README.md only warned of this below 256 MiB.
- Seen: the rover is reset at its 89th record, with the same panic. It reconnects, and is reset again for a record of the first version, which was accepted before. With 80 versions it isn't reset.

**4. Setting up watches while the rover sends takes over a minute, and holds up the rover.**
- Input: one version of 8,000 channels. 100 clients each have 50 watches, on different channels. The rover sends the same record 50 times a second, and the broker keeps up easily. A new client sends `WATCH raw channel_0` to `channel_3999`, each after the last one's `OK`.
- Right: a second or two, with the rover answered on time ("a live rover must never be held up"). It takes 0.5 s if the rover is quiet, and 1.4 s at 10 records a second.
- Seen: 73 s, and the rover's replies fell 1,372 records (27 s) behind. With the commands sent all at once it took 46 s, and they fell 1,176 behind.

**5. A nearly full large broker resets the rover after 10 s of work on one record.**
- Input: no `STET_MEMORY`, which leaves room for over 1,500 connections here. One version has 65,520 `u1` fields, with names of about 75 letters. The rover sends a record, which is accepted. 1,500 clients each subscribe to 100 fields and watch the same 100. The rover sends the record again.
- Right: `OK 2` (rule 4). Every documented limit is met, and the broker peaks at 138 MiB.
- Seen: no reply for 10 s, and then a reset. The same happens when it reconnects, and `STATUS` counts neither record.
- So it does when 1,500 clients each watch a calibrated `u12` with 4,096 repeats inside 32 groups. With 1,000 of them a record takes 6 to 8 s. A slower machine would need fewer clients.

### For the owner to decide
Each of these was seen, and is documented or looks deliberate.
- **Small brokers.** With stalled clients that have 8,192 names each, the rover is reset at 32 and 64 MiB, and not at 96, as NOTES.md's open question says.
- **`READ` with two rovers.** One record from a second rover, in a version without `battery`, leaves `READ raw battery` with no items. Nor does a reply say how old its record is.
- **A dictionary that's cut short can load for good.** A file whose last line was cut from `field b s12` to `field b s1` loaded at SIGHUP, and that version's real records were then rejected. The whole file was refused at the next SIGHUP, which also kept a new version from loading. Only a restart mends it.
- **Strangers.** Anyone who can connect can publish, or take every place with quiet subscriptions, so that the rover gets `BYE full`.
- **A record that's sent twice counts twice,** so a rover that's reset can't safely send its unanswered records again.

### What else was tried
- A separate model, on 1,800 made-up dictionaries and 120,000 steps: nested modes and counts, widths up to 64, tables at their extremes, three versions at once, two rovers, rejected records, and `SUB`, `UNSUB`, `READ` and all three kinds of watch. Every line matched.
- 40 shutdowns in the middle of two rovers' bursts, beside a subscriber that kept sending `READ`s and kept up. Nothing was lost or out of order.
- Records and commands in pieces, half-closed connections, sizes at each side of 8,192 bytes, odd numbers and odd spacing, the 60 s and 10 minute limits, and readers as slow as 1 KB a second.
- Dictionaries with a byte order mark, CR LF, units such as `°C`, and keywords as names. Reloads with the folder missing, replaced or behind a swapped link, with a pipe or a folder named `.dict`, and 60 in a row.
- Two things come from the server library, and aren't counted. A SIGHUP within a millisecond of "listening on" can kill the broker. A client that has sent nothing at all loses its place in a full broker, though NOTES.md says that a quiet one keeps it.

## 2027-01-09, second review, of 6f84292
The code is the same as at 8f19347, so the five bugs above still stand. This looked where that review didn't, with the same kind of machine and setup. Again, no wrong value was found.

### Bugs, worst first
**6. At a shutdown, a rover that's behind loses replies to accepted records, so it would send them twice.** This is the rover's side of bug 1, and needs no command.
- Input: the sample dictionary. The rover sends 20,000 parked records, and hasn't yet read the replies. `STATUS` says `accepted=20000`. Send SIGTERM. The rover sends one more record 2.5 s later, and from 2.7 s reads as fast as it can.
- Right: `OK 1` to `OK 20000`, and `BYE shutting-down`. README.md promises "the reply to each record that was judged", and says that those with no reply are the ones to send again. NOTES.md gives clients 4 s.
- Seen, 3 times in 3: 15,132 replies, and then a reset. So 4,868 accepted records look unsent. Without the last record, or with 10,000, it gets every reply and the `BYE`.

**7. `FIELDS` can get the rover reset in a 256 MiB broker, or can't be answered at all.**
- Input: `STET_MEMORY=256M`. The dictionary is `version 1`, `field n u16`, `group g n`, `field aaaaa u1`, `end`, and then 65,000 `u1` fields with names of 75 letters inside `when n 65535`. 15 clients send `SUB raw g.aaaaa`, and stop reading. The rover sends a record with an n of 60,000, each client sends `FIELDS 1`, and the rover sends four more. Each client reads one line, and the rover carries on.
- Right: `OK 6` and so on, as it gets without the `FIELDS` (up to `OK 13` was tried). "A live rover must never be held up", and README.md says that 256 MiB is enough for the largest dictionaries.
- Seen, 4 times in 4: the rover is reset at its sixth record. With names of 40 letters it isn't.
- One client is enough to see the other half. At 256M, take 65,520 `u1` fields, `channel_0` and so on, inside 32 nested groups of one repeat, whose names have 12 letters. The rover's record is accepted, but `FIELDS 1` gets a reset, with no reply or `BYE`. With 10 letters it gets its 24 MB reply.

**8. A mistyped command ends a subscriber that would have caught up.**
- Input: the dictionary is `version 1`, `field n u16`, `group g n`, `field X u1`, `end`, where X is 100 letters. A sends `SUB raw g.X`, reads the `OK`, and pauses. The rover sends six records with an n of 9,000, 50 ms apart, and no more. A sends `READ raw`, and reads on.
- Right: six `DATA` lines and `ERR bad-arguments`, with the connection still open. The ticket says that none of a `READ`'s errors ends the connection. NOTES.md says that a `READ` from 4 MiB behind "doesn't get me dropped", and rule 12 that a refused command changes nothing.
- Seen: the six lines and `BYE too-slow`, with no reply. `READ Raw n`, `SUB raw speed` and `WATCH raw n by 0` do the same. With no command, `READ raw n` or `READ raw speed`, A stays connected.
- `STATUS` and a good `UNSUB` end it too, though nothing promises otherwise for those.

**9. A broker whose dictionaries nearly fill its memory says "listening on", and then serves nobody.**
- Input: `STET_MEMORY=256M`, and 230 versions of 4,000 channels. Or just one dictionary: the nested one of bug 7, with group names of 30 letters. Connect, and send `PUBLISH`.
- Right: `OK`, since README.md says that 256 MiB is enough for "65,520 values inside 32 nested groups". Or else it should refuse to start, so that the operator finds out before the rover does.
- Seen: it keeps running, and resets each connection, even for `STATUS`. With 300 versions a client gets no answer in 5 s. The only warning at the start is the library's log line on memory. With 200 versions both commands are answered.

### For the owner to decide
Each of these was seen, and is documented or comes from the server library.
- **A slow reader can be taken for one that isn't reading.** With the sample dictionary and 20,000 lines waiting, a subscriber that read 1,000 bytes twice a second was reset after 66 s, with no `BYE`. It was about 0.5 MB behind. The library only sees progress in large steps. With an 8 KB receive buffer, the same reader was still connected after 200 s.
- **A rover that sends a file and closes loses records, and isn't told.** `cat` of `PUBLISH` and 5,000 records to `/dev/tcp/…` exited with 0, and 3,412 were accepted. With 1,000 records, all were. README.md does say that a rover has to read its replies.
- **A watcher can't tell rejected records from good news.** If the rover moves to a version that isn't loaded, a `within` watch's last word stays `ok`, and `READ` goes on giving the old values. Only `STATUS` shows it.
- **8,192 watches are allowed, but only 4,096 can work.** 4,097 watches on plain fields each got `OK`, and the next record gave `BYE too-many-values`.

### What else was tried
- 12,000 damaged dictionaries through SIGHUP, with random records for the 1,158 that loaded. Nothing panicked. Tables of up to 131,072 points load at once.
- Folders given as `.`, `../d`, `d/` or a link, links inside the folder, and file names that aren't UTF-8 or have a newline. A link that leaves the folder and comes back (`../d/0.dict`) is refused.
- A file added during a reload, SIGTERM during one, a reload beside stalled clients, SIGINT, a second SIGTERM, and a restart on the same port.
- 60,000 connections that subscribed, watched and left, and 3,000 reloads. Memory stayed within 5 MiB. After memory ran short, clients that left were cleaned up.
- A rover's burst beside clients that flood `READ` or `STATUS`, and two rovers' bursts to a subscriber that reads at full speed. Nobody was starved or dropped.
- Shutdowns with 1,200 subscribers, half of them not reading, and with 500 clients that each had 1,000 slow `READ`s waiting. The subscribers that kept up got every line, and the broker exited with 0 within 4.1 s.
- Records that look like HTTP, TLS, STUN or commands, replies before a half-sent record or an overlong line, and the 60 s limit on a half-sent line while `DATA` flows.
