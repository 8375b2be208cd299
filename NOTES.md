# Notes

## Rules that must always hold
1. Every finite number that I save comes back bit for bit, including negative zero, the tiniest values and the powers of two. It does with a space and an allowed unit after it too, and so does the unit. It also does with set places in any direction, if they hold all of the measure's digits and I read it with the same shift, but there negative zero comes back as zero.
2. Unless I ask for set places, a number is printed with the fewest digits that read back as it, and of those the closest, so the 1.3 that I typed stays 1.3. Of two that are equally close, it's the one with the even last digit.
3. A rounded number is never more than half of its last place from the measure, for nearest. For up or down it's less than one place away, and on the wrong side by less than a millionth of one. The measure is the decimal that the value is saved as, times ten to the power of the shift.
4. Any decimal that I type, however long, reads as the nearest double, and a tie goes to the even one. With a shift, it's divided exactly first, and rounded only once. One that's then out of range reads as an infinity or a zero. With a unit, the value is, bit for bit, what `parse` gives for the bytes that are reported as its number.
5. Text that isn't a number is refused, and never read as some other number. A mistyped number, such as `1,3 m`, `1 000 mm`, `1½ in` or `1O0 mm`, isn't read as a shorter one with a unit, apart from the limit that README.md gives.
6. Printing into my buffer allocates nothing, and never gives me part of a number when the buffer is too small, with set places or without.
7. Places outside 0 to 400, or a shift outside -30 to 30, are never clamped.
8. No value, buffer or text makes the package crash or hang.
9. A few million values print in seconds at most. So do everyday values with set places, and they read as quickly with a shift or a unit.

## Other rules
- A space inside a unit is kept as it was typed, so `sq ft` with a no-break space isn't the same unit as with an ordinary one.
- In a demo plan, a name ends at its line's first `=`, and all the rest of the line has to be the number and any unit. Only ASCII spaces may come before the number. A unit can't hold an `=`, so two measures on one line are refused. A name can't start with a byte order mark, though the file can.
- Two measures in a plan may have the same name, and the demo shows both, in order. It never cuts a long name or number to fit a column.
- The demo's `list` puts `inf`, `-inf` and `nan`, which have no point, at the right of the column. It shows a direction override in a name or a unit as U+FFFD, so that the column stays straight.
