# Notes

## Rules that must always hold
1. A raw value is exactly what the record's bits say, whatever its sign, width or position. A calibrated value is on its table's line, and is never a guess beyond the table's ends. That goes for a value that I read as much as for one that I subscribe to.
2. I'm never told about a field that's absent in the record's mode.
3. A record is read with the dictionary version that it names, or nobody sees any part of it.
4. Whatever anyone else subscribes to, watches or reads, the rover gets the same replies, and I get the same lines. My own `READ` doesn't change my `DATA` or `EVENT` lines either.
5. I get just the measurements that I asked for, from every record, in order. If I can't keep up, a record's lines would be over 1 MiB, or my watches would have over 4,096 values to remember, I'm disconnected, and never left with a silent gap.
6. A watch tells me of every change or crossing that I asked about, once, at the record where it happened.
7. I'm never told `ok` unless that record's value is within my limits, in my unit.
8. A command that's refused changes nothing, and no command's reply gets me dropped as too slow.
9. If I keep reading in time, I get every line and reply that I'm owed, and then my `BYE`, whatever I send. If it's `BYE shutting-down`, I've had my lines for every record that was accepted while I was subscribed or watching.
10. No reload ends the broker or a connection. From 256 MiB up, nothing that clients do within the limits gets the rover disconnected.

## Other rules
These are the rules that neither SPEC.md nor README.md gives.

**Dictionaries and records**
- A name is a letter and then letters, digits and underscores, and its case matters. A full name is defined just once in a version, even across modes.
- A mode or a count is named without its group, and means the nearest field of that name in the same record. Decoding remembers nothing from one record to the next, so a lost record can't make later ones be misread.
- Blocks nest up to 32 deep. A fixed count, or a number of spare bits, is from 1 to 65,536.
- An amount is within 1e12 of zero, and a unit is one printable word with no colon. A watch's step or limit that no table could have is `ERR bad-arguments`.
- The padding bits in a record's last byte may be anything.
- The broker won't start, and exits with 2, if the folder or a dictionary can't be read, a dictionary has a mistake, two different ones have the same version, or there are none. A dictionary has to be UTF-8, and can't be a link to a file outside the folder. Comments, spacing and the names of tables don't make two dictionaries different. Hidden files are ignored.
- A reload only adds versions, so changing or removing one takes a restart. If a file has a mistake or would change a loaded version, that's logged and none is added. A reload has no room to read the files if that would take the broker past three quarters of its memory, which may pass once stalled clients have gone.

**Commands and lines**
- A line's values are in the order of their bits, with a field's raw value before its calibrated one. A calibrated amount is rounded to six places, with a tie going to the even one.
- `SUB`, `UNSUB`, `WATCH`, `UNWATCH` and `READ` refuse a name that no loaded version has, and `cal` refuses one that none has a table for. One repeat of a group, such as `wheel[1].current`, isn't a name. Nothing is refused because its `DATA` or `EVENT` lines could be too long, and repeating a `SUB`, an `UNSUB` or an `UNWATCH` does no harm.
- A `SUB`, `UNSUB`, `WATCH` or `UNWATCH` may wait a moment, so that rebuilding plans takes at most half of the broker's time. The rover comes first.
- `PUBLISH` ends that connection's subscriptions and watches. A blank line is ignored, and any other line that isn't a command ends the connection.

**Falling behind**
- A rover's burst leaves the other connections their turn, but never waits for a subscriber. So one that falls 4 MiB behind is dropped even if it's reading at full speed, and gets both of a record's lines or neither. The 4 MiB don't count a reply, or the lines that are being sent, of which there are up to 1 MiB.
- If I'm already 4 MiB behind, any command waits until I've been sent enough of those lines, and is then carried out and answered. If a record ends me first, it isn't carried out.

**Connections**
- There's room for one connection for each 16 MiB of the broker's memory. Rovers and subscribers share those places, and a quiet one keeps its place.
- A client with no subscriptions or watches is dropped after 10 quiet minutes, unless it's a rover. Anyone is dropped after 60 s of silence partway through a line or a record.
- A subscriber that closes its sending side gets the lines that are waiting, and is disconnected. A connection that's reset may end partway through a line, so a line only counts once its newline has come.
- A shutdown answers the whole commands that a client has sent so far, as many as one read takes in, and doesn't wait for any others or for the rest of a record. A run of commands is cut short in the last of the 4 s. The broker waits all of the 4 s for a client that doesn't close, even one that's owed nothing more.
- Nothing is saved. A restart forgets subscriptions, watches and the latest record, and numbers records from 1 again.
