# Notes

## Open questions about the spec
- **What is a subdivision?** SPEC.md doesn't say. Here it's the subject and one more character, so
  51 has 510 to 519. ASCII spaces and punctuation are passed over on the way to that character, so
  512 has 512.5 and 512.7, and not just "512.". A subject's own loans are those whose shelf mark
  has no such character after the subject.
- **Should an author's letters count as a subdivision?** Here they do. A loan of "516 COX" isn't one
  of 516's own, but is in the subdivision "516 C", which competes with 516.3 on the busiest list. So
  where every mark ends in such letters, a class number has no loans of its own. The alternative is
  to end a subject at the first space, which would be wrong for marks such as "QA 76".
- **Is a subject anything more than a prefix?** Here it isn't. Marks are compared byte by byte, so
  qa isn't QA, and QA7 covers QA76, though the Library of Congress keeps those two apart.
- **What does "ranks" mean?** It could be a league table, or a wavelet trie's rank, which counts
  the loans before a position in the list. The package gives both, but only the league table,
  `busiest`, takes a period. `rank` always counts from the start of the list.
- **Do "two dates" include both?** Here they do.

## Rules that must always hold
1. I get back exactly the loans that I put in, with their dates and in their order.
2. A count has every loan of that subject in that period, and no other.
3. A subject's count equals its own loans plus those of its subdivisions.
4. No subdivision that's left off the busiest list is busier than one on it.
5. The nth loan of a subject is the one that I'd reach by counting through the list by hand.
6. A loan that's out of date order is refused, and leaves the list as it was.
7. A question that's properly asked always gets an answer, however unevenly the loans are spread.
8. Nobody can stall the adding of loans by choosing their shelf marks.

## Other rules
- Loans on the same day keep the order in which they were added.
- A shelf mark is any text, and is kept as it's given. An empty one is an own loan of the subject "".
- A subdivision with no loans in the period is never listed, so a list may be shorter than its limit.
- A subject's own loans don't take a place on its busiest list. Nor, with `levels` above 1, do the
  loans whose marks end before that level.
- An ASCII control character counts as punctuation. Any character beyond ASCII is a level of its own.
- Shelf order is the order of the marks' UTF-8 bytes.
