# Notes

## Open questions about the spec
None.

## Rules that must always hold
1. I get back exactly the loans that I put in, with their dates and in the order that I added them,
   even within a day.
2. A count has each loan of that subject whose date is in the period or the season, once, and no
   other loan, however the season was put together.
3. A subject's count equals its own loans plus those of its subdivisions.
4. No subdivision that's left off a ranked list beats one that's on it, by its loans for the
   busiest, or by its gain for the risers.
5. The nth loan of a subject is the one that I'd reach by counting through the list by hand.
6. A loan that's out of date order is refused, and leaves the list as it was.
7. A question that's properly asked always gets an answer, however unevenly the loans are spread.
8. Nobody can stall the adding of loans, or the finishing of a history, by choosing their shelf
   marks or their order.
9. A subdivision's name never begins with a space. Nor does it show anything that comes after a
   mark's class, unless the subject that I asked about already goes past the class.
10. Spaces at the front of a mark or a subject never change which subjects a loan is counted under.
11. Every rule that holds of a period's answers holds of a season's.
12. Only reading back may go through the loans, and reading back a season never takes much longer
    than reading back everything.
13. A program that imports the package can be released.

## Other rules
- A shelf mark is any text. An empty one is an own loan of the subject "".
- Marks that differ only in their spaces in front are different marks for the limit of 2^32 - 1.
- A subdivision with no loans in the period is never listed, so a list may be shorter than its
  limit.
- A subject's own loans take no place on its busiest list, and use none of the limit. If the subject
  goes past the class, the same goes for loans whose marks end before the level that was asked for.
- An ASCII control character counts as punctuation. Any character beyond ASCII is a level of its
  own.
- Shelf order is the order of the marks' UTF-8 bytes, after any spaces in front.
- A `MonthDay` can hold any numbers, and month 13 or day 0 is refused as 31 April is.
- A yearly season that runs over New Year also has the first days of the year 0, and the last of
  9999.
- A count, nth loan, breakdown or busiest list over ten terms takes about as long as asking of each
  term in turn.
- In building a history, spaces in front of a mark cost about what it takes to read them, however
  many other marks there are.
