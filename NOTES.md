# Notes

## Open questions
- **Should a place count for more than 16 MiB, or a dictionary be limited?** Rule 4 needs spare memory for reading one record, and two extreme dictionaries use it up when a full broker's subscribers have all stopped reading. One has 65,520 values inside 32 nested groups, which takes about 25 MB and resets the rover with `STET_MEMORY` of 128M or less, but not 256M. The other has a unit that's 30 MB long, and resets it at 256M.

## Rules that must always hold
1. A raw value is exactly what the record's bits say, whatever its sign, width or position.
2. I'm never told about a field that's absent in the record's mode.
3. A record is read with the dictionary version that it names, or nobody sees any part of it.
4. Whatever anyone subscribes to, the rover stays connected and gets the same replies, and I get the same lines.
5. I get just the measurements that I asked for, from every record, in order. If I can't keep up, or my line would be over 1 MiB, I'm disconnected, and never left with a silent gap.
6. A calibrated value is on its table's line, and is never a guess beyond the table's ends.
7. If I'm told `BYE shutting-down`, I've had my line for every record that was accepted while I was subscribed.

## Other rules
- The current mode comes from an earlier field of the same record. Nothing is remembered from one record to the next, so a lost record can't make later ones be misread.
- An absent field takes up no bits. A dictionary can add spare bits to a mode that leaves a gap.
- The highest bit of each byte comes first, and signed fields are two's complement. There are no little-endian or floating-point fields.
- A raw value outside its calibration table is reported as below or above the table, which is never extended or clamped.
- There's no sign-in, so anyone who can reach the port can subscribe or publish. Only the operator can add a dictionary.
- A burst doesn't wait for subscribers, since a live rover must never be held up. A subscriber that falls 4 MiB behind is dropped, even if it's reading at full speed.
- A `DATA` line may have up to 1 MiB, counting its newline. A longer one ends just that subscriber, with `BYE data-too-long`, and no dictionary or `SUB` is refused because of it.
- Once a shutdown has begun, no more records are accepted. Clients have 4 s to take their last lines and replies, and the broker exits with 0 within 5 s.
- A line's values are in the order of their bits, with a field's raw value before its calibrated one.
- A calibrated amount is rounded to six places, with a tie going to the even one. A table's amounts are within 1e12 of zero.
- The padding bits in a record's last byte may be anything.
- A name is a letter and then letters, digits and underscores, and its case matters. A full name is defined just once in a version, even across modes.
- A mode or a count is named without its group, and the nearest field of that name is meant.
- Blocks nest up to 32 deep. A fixed count, or a number of spare bits, is from 1 to 65,536.
- `SUB` and `UNSUB` refuse a name that no loaded version has, and `cal` refuses one that none has a table for. Repeating either does no harm.
- One repeat of a group, such as `wheel[1].current`, can't be subscribed to by itself.
- Subscribers aren't told of a rejected record, except through `STATUS`.
- `PUBLISH` ends that connection's subscriptions. A blank line is ignored, and any other line that isn't a command ends the connection.
- A rover's burst of records doesn't keep the other connections waiting until it ends.
- A client with no subscriptions is dropped after 10 quiet minutes. Anyone is dropped after 60 s of silence partway through a line or a record, or 60 s without reading what's being sent.
- A subscriber that closes its sending side is disconnected. A connection that's reset may end partway through a line, so a line only counts once its newline has come.
- There's room for one connection for each 16 MiB of memory (`STET_MEMORY`, or else the container's or the machine's). Rovers and subscribers share those places, and a quiet one keeps its place.
- A shutdown answers the whole commands that a client has sent so far, as many as one read takes in, and doesn't wait for any others or for the rest of a record. A command that gets no reply wasn't carried out.
- Nothing is saved. A restart forgets subscriptions and numbers records from 1 again.
- The broker won't start, and exits with 2, if the folder or a dictionary can't be read, a dictionary has a mistake, two different ones have the same version, or there are none. A dictionary has to be UTF-8, and can't be a link to a file outside the folder. Comments, spacing and the names of tables don't make two dictionaries different. Hidden files are ignored.
- A reload only adds versions. If a file has a mistake or would change a loaded version, that's logged and none is added. Changing or removing a version takes a restart.
