# Reviews

## 2027-01-09, at 79dff4b
**No bug found.**

### What I tried
All of it was from a separate project that added the package with `stet add`.
- Every call, against a plain list written in Python: 4,000 small libraries, and 33 of 65,535 to
  200,000 loans, on four cores and on one. All 830,000 or so lines of answers agreed. They had many
  ties, spaces in front, empty marks, NULs, tabs and four-byte characters, marks on both sides of
  12, 23 and 255 bytes, the years 0 and 9999, 29 February, seasons combined from others, refused
  loans and days, the extremes of `n`, `limit` and `levels`, and adding more after a `finish`.
- Lopsided libraries: 20 million loans of one mark, two million different marks in rising, falling
  and sawtooth order, a trie 2,000 deep, marks of 20 MB, and a million marks with one hash. None
  took five seconds to build, and each was read back exactly.
- Sixteen jobs asking one History on all cores at once, README.md's two examples, the demo, the
  benchmarks (the sizes match README.md), and `stet prove deps` in the importing project.

### For the owner to decide
These follow the rules as they're written, but could hurt a user.
1. **One mistyped year shuts out every later loan.** After a loan dated 2207-01-01, one on
   2027-01-02 is refused, and the bad one can't be taken back. The refusal names both dates, but an
   import that skips refused loans would lose the rest of its file.
2. **A digit in a location prefix ends the class there.** "2F 512.7 HAR" and "2F 823 AUS" are both
   the own loans of "2F", which has no subdivisions. Asking about "2F " gets past that, but then
   authors' letters are listed. README.md's limits of the class rule don't give this case.
3. **Blanks that look alike split a subject, without warning.** "512 A" after a tab or a byte-order
   mark, as on an export's first line, isn't counted under "51". "QA 76", "QA  76" and "QA76" make
   three lines under "QA". With a tab before COX, "516 COX" isn't 516's own, and lists the author's
   initial. So do "F SMI" and "516/COX", as README.md says.
4. **A list can take longer than reading everything back.** With two million seven-digit marks, each
   lent once, the one busiest at `levels: 7` took 0.12 s, and reading back 0.04 s. The top ten
   risers between odd and even days took up to 1.2 s. The time goes on subdivisions that tie, so
   "only reading back may go through the loans" means little where each has one loan.
5. **`Int.max_value()` doesn't work as "no limit".** A `limit` or `levels` above 2^56 stops the
   program at the call, as do a negative `limit`, `levels: 0` and a `rank` past the end.

### What's called proved
Each sentence had claims behind it, but for one: "never panics" left out the range of `limit`, and
the top of that of `levels` (5 above). README.md now gives those. It also says beside the rule on
`finish` that it's only proved of calls that return, and that long marks rely on Stet's Map too.

## 2027-01-09, a second review, at 53cbb5a
**Two bugs found.** Neither gives a wrong answer.

### Bugs
1. **A program that imports the package can't be released, not even README.md's own examples.**
   - Input: run `stet new app tool`, and in it `stet add PATH/TO/THIS/FOLDER library/borrowing`.
     Remove the starter's files in src/ and test/, save README.md's first example as src/main.stet,
     and run `stet release`.
   - Right answer: it writes out/main. SPEC.md asks for "a package that other programs import", and
     the last ticket says "Programs that use the package today must work unchanged". This same
     program is released with the package as it was before that ticket, at dba8b00, and at 7cf0437.
   - What it did: it exited with 1 and built nothing, saying "release: FAILED: the claim at
     deps/library.borrowing/building.stet:331 isn't proved". The second example fails there and at
     proofs/bundles.stet:65. That one also fails at dba8b00 and 7cf0437.
   - Both fail with an empty STET_CACHE. For the first, `stet prove` and `stet prove --thorough`
     fail as well, and neither `--fresh`, `--no-tests` nor running `stet prove deps` first helps.
     It's easy to miss, since `stet run`, `stet build` and `stet prove deps` pass in that project,
     and so does `stet release --no-tests` in this one.
2. **One mark with many spaces in front can stall `finish` for minutes.** It takes chosen marks, and
   isn't likely to happen by accident.
   - Input: on one day, add 30 million spaces followed by "Main Library 999". Then add the two
     million marks "Main Library 512.{n.zero_pad(6)}", for n from 0 upward, and call `finish`.
   - Right answer: under a second. It takes 0.16 s if the first mark ends in 1 in place of 999, and
     took 0.16 s on the same input at dba8b00. NOTES.md's rule 8 says that nobody can stall the
     adding of loans by choosing their marks. `add` itself stays quick, but its loans are of no use
     until `finish` returns, and the rule's own test includes that call.
   - What it did: `finish` took 271 s. The time grows with the spaces times the marks. With a
     million marks, it was 0.1 s for 10,000 spaces, 2.6 s for a million, and 24 to 27 s for ten
     million, which is the width that README.md says is tested. With those marks in a scrambled
     order, it was 0.14 s.

### What else I tried
All of it was from separate projects, and every answer that I checked was right.
- Building and asking inside `tasks.isolated` and `cores.compute`, past a deadline, under limits on
  memory and time, and with a builder on each core. Also a History that's copied out or frozen, and
  copies of a builder and of a half-read `Loans`.
- A caller built with `--dev`, `--js` and `--wasm`, and as a Python library, on small stacks and
  after a fork.
- 2.2 billion loans of three marks, 300 million loans of a million marks, and 4.6 GB of marks' text.
  I didn't try 2^32 loans, which would need more memory than I had.
- Seasons of weekends and of odd days over ten million loans, and seasons built up by thousands of
  unions, or hundreds of differences.

### For the owner to decide
1. **Reading back a season of short stretches is slower than reading back everything.** In
   bench/main.stet's library, `loans_during` took 1.2 to 1.6 s for the weekends, and 2 to 3.3 s for
   every other day. Reading all the loans and picking out the weekends took 0.2 s. With a million
   titles that are lent evenly, every other day took 8 s. README.md gives no time for this call.
