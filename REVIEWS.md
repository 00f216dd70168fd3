# Reviews

## 2027-01-09, at 79dff4b
**No bug found.**

### What I tried
All of it was from a separate project that added the package with `stet add`.
- Every call, against a plain list written in Python: 4,000 small libraries, and 33 of 65,535 to
  200,000 loans, on four cores and on one. All 830,000 or so lines of answers agreed. They had many
  ties, spaces in front, empty marks, NULs, tabs and four-byte characters, marks on both sides of
  12, 23 and 255 bytes, the years 0 and 9999, 29 February, seasons combined from others, refused
  loans and days, the extremes of `n`, `limit` and `levels`, and adding more after a `finish`.
- Lopsided libraries: 20 million loans of one mark, two million different marks in rising, falling
  and sawtooth order, a trie 2,000 deep, marks of 20 MB, and a million marks with one hash. None
  took five seconds to build, and each was read back exactly.
- Sixteen jobs asking one History on all cores at once, README.md's two examples, the demo, the
  benchmarks (the sizes match README.md), and `stet prove deps` in the importing project.

### For the owner to decide
These follow the rules as they're written, but could hurt a user.
1. **One mistyped year shuts out every later loan.** After a loan dated 2207-01-01, one on
   2027-01-02 is refused, and the bad one can't be taken back. The refusal names both dates, but an
   import that skips refused loans would lose the rest of its file.
2. **A digit in a location prefix ends the class there.** "2F 512.7 HAR" and "2F 823 AUS" are both
   the own loans of "2F", which has no subdivisions. Asking about "2F " gets past that, but then
   authors' letters are listed. README.md's limits of the class rule don't give this case.
3. **Blanks that look alike split a subject, without warning.** "512 A" after a tab or a byte-order
   mark, as on an export's first line, isn't counted under "51". "QA 76", "QA  76" and "QA76" make
   three lines under "QA". With a tab before COX, "516 COX" isn't 516's own, and lists the author's
   initial. So do "F SMI" and "516/COX", as README.md says.
4. **A list can take longer than reading everything back.** With two million seven-digit marks, each
   lent once, the one busiest at `levels: 7` took 0.12 s, and reading back 0.04 s. The top ten
   risers between odd and even days took up to 1.2 s. The time goes on subdivisions that tie, so
   "only reading back may go through the loans" means little where each has one loan.
5. **`Int.max_value()` doesn't work as "no limit".** A `limit` or `levels` above 2^56 stops the
   program at the call, as do a negative `limit`, `levels: 0` and a `rank` past the end.

### What's called proved
Each sentence had claims behind it, but for one: "never panics" left out the range of `limit`, and
the top of that of `levels` (5 above). README.md now gives those. It also says beside the rule on
`finish` that it's only proved of calls that return, and that long marks rely on Stet's Map too.
