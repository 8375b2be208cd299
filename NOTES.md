# Notes

## Open questions
- SPEC.md doesn't say which decimal to take when two of the shortest are equally close. The one with the even last digit is taken, so 1125899906842624.25 prints as 1125899906842624.2.
- SPEC.md doesn't say what the reader does with a number that's outside a double's range. It's rounded as IEEE 754 says, so 1e999 reads as infinity and 1e-999 as zero. Should these be refused instead?
- The reader's one floating-point division keeps rules 1 and 3 from being proved outright. Should it use integers alone? In a first, untuned try, reloading a library of plans took 21 ns a value in place of 14.
- The demo's `save` replaces its three files, even if they've been edited since. Should it refuse?

## Rules that must always hold
1. Every finite number that I save comes back bit for bit, including negative zero, the tiniest values and the powers of two.
2. A number is printed with the fewest digits that can do that, and of those the closest, so the 1.3 that I typed stays 1.3.
3. Any decimal that I type, however long, reads as the nearest double, and a tie goes to the even one.
4. Text that isn't a number is refused, and never read as some other number.
5. Printing allocates nothing, and never gives me part of a number when my buffer is too small.
6. No value, buffer or text makes the package crash or hang.
7. A few million values print in seconds at most.

## Other rules
- In a demo plan, a name ends at its line's first `=`, and all the rest of the line has to be the number. A name can't start with a byte order mark, though the file can.
