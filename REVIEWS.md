# Reviews

## 2027-01-06, at 781a159
No bug found.

### What I tried
I added the package to a new program, and compared 3.4 million of its answers with Python's floats, with exact fractions, and with a model of README.md's rules for units. None differed.
- **Printing:** every power of two and of ten with its neighbors, the 5,000 tiniest values, ties, NaNs and random values, into buffers that were roomy, exact and too small.
- **Set places:** each direction, with places from 0 to 400 and shifts from -30 to 30, at halves, carries and the edge of the noise. Places of -1 or 401, or a shift of -31 or 31, panic in the caller, as README.md says.
- **Reading,** with and without a shift: ties that were written out in full, nudged or cut short, exponents of 25 digits, and stray bytes, with each refusal's offset. The slowest of ten texts that I timed, a tie of 752 digits, took 7 µs.
- **Units:** 600,000 mixes of numbers, words, signs, spaces and labels, and mistyped numbers by hand.
- **The demo:** CR LF and bare CR, byte order marks, empty, repeated, wide and invisible names, a file that isn't UTF-8, a link, a pipe, a line of 100 MB, and two saves at once while loading. Three million measures load or list in under 2 s.

### Gaps for the owner to decide
The first three follow rules that README.md or NOTES.md gives, and the last two come from the demo's plain format. Each could hurt a user. The worst is first.

1. **A letter typed into a number gives a shorter number, with no warning.** `1O0 mm`, with the letter O, is 1 with the unit `O0 mm`. `4.5w-5 m` is 4.5, `1m30` is 1, and `5 ft 6 in` is 5. Some signs count as letters too. `12°30'` is refused, but `12º30'`, with the `º` of a Spanish keyboard, is 12. `1'000 mm` is refused, but `1ʼ000 mm` (U+02BC) is 1. Rule 4 in NOTES.md says that a mistyped number isn't read as a shorter one, which is more than the program does. But `1m30` has the same shape as `1m2`, which the ticket allows. Should more be refused, or should rule 4 name this exception?
2. **A no-break or thin space becomes part of the unit, and README.md's example is then 1,000 times off.** `700.1 mm` with U+00A0, U+202F or U+2009 for its space, as when it's pasted from a web page, has a unit that looks like `mm` but isn't equal to it. The example under "Units" takes every other unit as meters, so it gives 700.1 meters for 0.7001. Should those count as spaces, and should the example refuse a unit that it doesn't know?
3. **Some real labels are refused:** `3 €/10 m`, `2 %/100 h`, `0.1 1/°` and `5 /100km`. One such line stops a whole plan from loading, with "isn't a number". This is the open question in NOTES.md.
4. **A plan that's cut short can load with a wrong last measure.** Without its last four bytes, diamond.kite has a sail thickness of 4.5 in place of 4.5e-5. `save` replaces a file whole, so it takes something else, such as a failed copy, to cut one.
5. **`load` prints control characters as they are.** An escape code or a carriage return in a unit goes to the terminal, where it can hide the measure on that line. `list` replaces them.

## 2027-01-06, at d19f29d
No bug found. This review looked where the one above didn't: at other builds, other callers and damaged files.

### What I tried
I made 645,000 cases for printing, set places and the three readers, with answers from Python's floats, exact fractions and a model of README.md's rules. They put every character that Python knows, apart from the private ones, at the start of a unit. No answer differed in any of these:
- **Other builds** of an importing program: plain, `--dev`, `--min`, JavaScript and WASI. Node 22 crashed on the WASI build until it was given `--no-turbo-fast-api-calls`. I didn't try arm64, or an x86 without AVX2.
- **A caller in C,** with each text and buffer against unreadable memory at one end and then the other, so nothing outside them is touched. It also ran on four threads at once, with stacks of 128 KB, and with the caller's processor set to round upward or to flush tiny values to zero. It didn't compare offsets or units.

These also held up:
- **Importing:** `stet release` of the package, and of a program under `must only panic explicitly` that prints and reads in its constants. `stet prove deps` and slow/importer.sh pass too.
- **Speed:** bench/main.stet gives the same times as before units were added, to within a tenth or so.
- **The demo:** three million ties or tiniest values, units of millions of characters, and one very wide row among many each take under 4 s. `save` stops with an error at a link or a folder in a plan's place, and leaves the link's target alone. Its own output is refused as a plan, and output that can't be written is reported.

### Gaps for the owner to decide
Each follows the rules in README.md and NOTES.md, but could hurt a user. The worst is first. The five above still stand.

6. **A damaged plan that used to be refused now loads, with a wrong measure and others missing.** A crash in an editor or a failed copy can leave a file's end as zero bytes. With all but the first 20 bytes of delta.kite zeroed, `load` exits with 0 and shows two of its seven measures. The keel is 0 in place of 0.95, and the zero bytes are its unit, which a terminal doesn't show. `list` shows them as U+FFFD. Before units, at 0c4dc92, line 2 was refused. Unlike gap 4, this damage can be seen in the file. Should a unit with a control character be refused? That would settle gap 5 for units too.
7. **An infinity or a NaN from an older Windows program reads as 1 or -1.** Those write `1.#INF`, `-1.#IND` and `1.#QNAN`. `parse_with_unit` gives 1 with the unit `#INF`, and so on, and `list` shows `1.00 #INF`. As in gap 1, rule 4 in NOTES.md promises more than that.
8. **A plan has no comments, but text that looks like one is accepted.** `#spine = 1.2 m` loads as a measure named `#spine`. In `700.1 mm # spine` the unit is `mm # spine`, so README.md's example under "Units" gives 700.1 meters, as in gap 2. So it does for `700.1 MM` and `700.1 mm.`, with no odd space needed.
