# Notes

## Open questions
SPEC.md is a short brief, so these were decided without the owner.
- **Where does the current mode come from?** From an earlier field of the same record. Nothing is remembered from one record to the next, so a lost record can't make later ones be misread.
- **Does an absent field take up bits?** No, since the records are tightly packed. A dictionary can add spare bits to a mode that leaves a gap.
- **What is the rover's bit order?** The highest bit of each byte comes first, and signed fields are two's complement. There are no little-endian or floating-point fields.
- **What is a raw value outside its calibration table worth?** It's reported as below or above the table. Extending or clamping the table would show a number that nobody measured.
- **Who may connect?** There's no sign-in, so anyone who can reach the port can subscribe or publish. Only the operator can add a dictionary.

## Rules that must always hold
1. A raw value is exactly what the record's bits say, whatever its sign, width or position.
2. I'm never told about a field that's absent in the record's mode.
3. A record is read with the dictionary version that it names, or nobody sees any part of it.
4. What other people subscribe to never changes my values, or whether a record is accepted.
5. I get just the measurements that I asked for, from every record, in order. If I can't keep up I'm disconnected, and never left with a silent gap.
6. A calibrated value is on its table's line, and is never a guess beyond the table's ends.
