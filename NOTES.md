# Notes

## Open questions
- **Is it all right that a subscriber can no longer get a second 4 MiB behind?** One that had begun to read a backlog used to be allowed another behind it. At 256 MiB there's no room for that in every place beside the largest dictionaries, so a record that finds it 4 MiB behind now always drops it, as README.md says. The other cure is fewer places.
- **Should a client that has stopped reading get a fresh 60 s when its `BYE` is decided?** Here it doesn't, so 60 s without reading ends it however that time began. Nor is a client waited for that's stuck in a send of many megabytes, and so isn't reading.

## Rules that must always hold
1. A raw value is exactly what the record's bits say, whatever its sign, width or position.
2. I'm never told about a field that's absent in the record's mode.
3. A record is read with the dictionary version that it names, or nobody sees any part of it.
4. Whatever anyone subscribes to or watches, the rover stays connected and gets the same replies, and I get the same lines.
5. I get just the measurements that I asked for, from every record, in order. If I can't keep up, a record's lines would be over 1 MiB, or my watches would have over 4,096 values to remember, I'm disconnected, and never left with a silent gap.
6. A calibrated value is on its table's line, and is never a guess beyond the table's ends.
7. If I'm told `BYE shutting-down`, I've had my lines for every record that was accepted while I was subscribed or watching.
8. A watch tells me of every change or crossing that I asked about, once, at the record where it happened.
9. I'm never told `ok` unless that record's value is within my limits, in my unit.
10. A value that I read is as exact as one that I subscribe to.
11. A `READ` never changes anyone's `DATA` or `EVENT` lines, or a rover's replies.
12. A command that's refused changes nothing.
13. If I keep reading in time, I get every line and reply that I'm owed, and then my `BYE`, whatever I send.
14. A command's reply never gets me dropped as too slow.
15. No reload ends the broker or a connection. From 256 MiB up, nothing that clients do within the limits gets the rover disconnected.

## Other rules
- The current mode comes from an earlier field of the same record. Decoding remembers nothing from one record to the next, so a lost record can't make later ones be misread.
- An absent field takes up no bits. A dictionary can add spare bits to a mode that leaves a gap.
- The highest bit of each byte comes first, and signed fields are two's complement. There are no little-endian or floating-point fields.
- A raw value outside its calibration table is reported as below or above the table, which is never extended or clamped.
- There's no sign-in, so anyone who can reach the port can subscribe or publish. Only the operator can add a dictionary.
- A burst doesn't wait for subscribers, since a live rover must never be held up. A subscriber that falls 4 MiB behind is dropped, even if it's reading at full speed. That doesn't count a reply, or the lines that are being sent, of which there are up to 1 MiB.
- A record's `DATA` and `EVENT` lines may have up to 1 MiB together, counting their newlines. If they're longer, just that subscriber gets neither, and then `BYE data-too-long`. No dictionary, `SUB` or `WATCH` is refused because of it.
- A connection's watches may remember 4,096 values, one for each form and repeat seen. A record that would pass that gives just that subscriber no lines, and then `BYE too-many-values`, even if its lines would be too long as well.
- A connection may have 8,192 subscriptions and watches in all, one for each form and name. Counted in the same way, their names may have 256 KiB. A `SUB` or a `WATCH` that would pass either limit gets `ERR too-many-names`, unless another error applies. Repeating a subscription or replacing a watch adds nothing, and ending one frees its room.
- `READ` answers from the latest accepted record alone, whichever rover sent it. A name that its mode, its counts or its version leave out has no current value, and no item.
- A `READ`'s error is the first that applies of `SUB`'s for its arguments and names, `no-record`, and `data-too-long` (over 1 MiB with the newline). None ends the connection.
- A `READ`'s reply comes after my lines for the record that it names, and before those for later ones.
- If I'm already 4 MiB behind, any command waits until I've been sent enough of those lines, and is then carried out and answered. If a record ends me first, it isn't carried out.
- A `READ` isn't a subscription. It takes none of a connection's room for names, and doesn't affect `PLAN`, `STATUS` or any watch.
- A watch follows every accepted record, from every rover and version, and compares values as they're shown. A rejected record, or one without the field or the repeat, makes it forget nothing.
- `below-table`, `above-table`, `no-table` and an amount in another unit are `unknown` to `within`. If the new or the last reported value is one of those, `by` reports any difference.
- A connection has one watch for each form and name. Another `WATCH` replaces it and starts afresh, even if it's the same.
- A watch counts as a subscription in the rules below, but `SUB` and `UNSUB` don't affect watches, nor watches them.
- A subscriber that's falling behind gets both of a record's lines, or neither.
- A step or a limit that no table could have is `ERR bad-arguments`. That includes a unit that's empty, has a colon or is over 64 bytes.
- Once a shutdown has begun, no more records are accepted. Clients have 4 s to take their last lines and replies, and the broker exits with 0 within 5 s. It waits that long for a client that doesn't close, even one that's owed nothing more.
- A line's values are in the order of their bits, with a field's raw value before its calibrated one.
- A calibrated amount is rounded to six places, with a tie going to the even one. A table's amounts are within 1e12 of zero, and its unit has at most 64 bytes.
- The padding bits in a record's last byte may be anything.
- A name is a letter and then letters, digits and underscores, and its case matters. A full name is defined just once in a version, even across modes.
- A mode or a count is named without its group, and the nearest field of that name is meant.
- Blocks nest up to 32 deep. A fixed count, or a number of spare bits, is from 1 to 65,536.
- `SUB`, `UNSUB`, `WATCH`, `UNWATCH` and `READ` refuse a name that no loaded version has, and `cal` refuses one that none has a table for. Repeating a `SUB`, an `UNSUB` or an `UNWATCH` does no harm.
- One repeat of a group, such as `wheel[1].current`, can't be subscribed to, watched or read by itself.
- Subscribers aren't told of a rejected record, except through `STATUS`.
- `PUBLISH` ends that connection's subscriptions. A blank line is ignored, and any other line that isn't a command ends the connection.
- A `SUB`, `UNSUB`, `WATCH` or `UNWATCH` may wait a moment, so that rebuilding plans takes at most half of the broker's time. The rover comes first.
- A rover's burst of records doesn't keep the other connections waiting until it ends.
- A client with no subscriptions is dropped after 10 quiet minutes. Anyone is dropped after 60 s of silence partway through a line or a record, or 60 s without reading what's being sent.
- After any `BYE` but a shutdown's, a client has at least 60 s to take its last lines. What it sends then is thrown away. A client that's turned away is sent `BYE full` at once, and isn't waited for.
- A subscriber that closes its sending side gets the lines that are waiting, and is disconnected. A connection that's reset may end partway through a line, so a line only counts once its newline has come.
- There's room for one connection for each 16 MiB of memory (`STET_MEMORY`, or else the container's or the machine's). Rovers and subscribers share those places, and a quiet one keeps its place.
- A shutdown answers the whole commands that a client has sent so far, as many as one read takes in, and doesn't wait for any others or for the rest of a record. A run of commands is cut short in the last of the 4 s. A command or a record that gets no reply before a `BYE` wasn't carried out.
- Nothing is saved. A restart forgets subscriptions and the latest record, and numbers records from 1 again.
- The broker won't start, and exits with 2, if the folder or a dictionary can't be read, a dictionary has a mistake, two different ones have the same version, or there are none, or from 256 MiB up if they're too large. A dictionary has to be UTF-8, and can't be a link to a file outside the folder. Comments, spacing and the names of tables don't make two dictionaries different. Hidden files are ignored.
- A reload only adds versions. If a file has a mistake or would change a loaded version, or if there's no room, that's logged and none is added. There's no room if the dictionaries would be too large by README.md's rule, or if reading them would take the broker past three quarters of its memory. That may pass once stalled clients have gone. Changing or removing a version takes a restart.
