# Notes

## Open questions about the spec
None. The owner has settled these:
- **An author's letters are not a subject.** A mark's class is all of it before the first space that
  comes anywhere after its first digit, or the whole mark if there's no such space. A digit is 0 to
  9, and a space is the ASCII one. Subdivisions are found within the class alone.
- **A subdivision is the subject and one more character,** so 51 has 510 to 519. ASCII spaces and
  punctuation are passed over on the way to that character, so 512 has 512.5, and not just "512.".
  A loan whose class has no such character after the subject is the subject's own, as "516 COX" is
  516's.
- **Authors can be asked about on purpose.** A subject that itself has a space somewhere after a
  digit, such as "512 " or "512 L", is divided to the end of the mark.
- **A subject is a plain beginning of a mark,** compared byte by byte once the spaces at the front
  of both are passed over. So qa isn't QA, and QA7 covers QA76.
- **Only ASCII spaces at the very front are passed over.** Classes, subdivisions and shelf order are
  found without them too. A subject of nothing but spaces is the whole library.
- **`rank` takes no period or season.** `busiest` is the ranking within one.
- **A period includes both its dates.**

## Rules that must always hold
1. I get back exactly the loans that I put in, with their dates and in their order.
2. A count has every loan of that subject in that period, and no other.
3. A subject's count equals its own loans plus those of its subdivisions.
4. No subdivision that's left off the busiest list is busier than one on it.
5. The nth loan of a subject is the one that I'd reach by counting through the list by hand.
6. A loan that's out of date order is refused, and leaves the list as it was.
7. A question that's properly asked always gets an answer, however unevenly the loans are spread.
8. Nobody can stall the adding of loans, or the finishing of a history, by choosing their shelf
   marks or their order.
9. Nothing that comes after a mark's class shows up in a subdivision, unless the subject that I
   asked about already goes past the class.
10. A loan counts once in a season if its date is one of the season's days, and otherwise not at
    all, however the season was put together.
11. Every rule that holds of a period's answers holds of a season's.
12. No subdivision that's left off the risers gained more than one that's on them.
13. Only reading back may go through the loans.
14. Spaces at the front of a mark or a subject never change which subjects a loan is counted under.
15. No subdivision's name begins with a space.
16. A program that imports the package can be released.
17. Reading back a season never takes much longer than reading back everything.

## Other rules
- Loans on the same day keep the order in which they were added.
- A shelf mark is any text, and is kept as it's given, so a loan that's fetched or read back still
  has its spaces in front. One that's empty or all spaces is an own loan of the subject "".
- Marks that differ only in their spaces in front are different marks for the limit of 2^32 - 1.
- A subdivision with no loans in the period is never listed, so a list may be shorter than its
  limit.
- A subject's own loans don't take a place on its busiest list. Nor, with `levels` above 1, do the
  loans whose classes end before that level, or whose marks do if the subject goes past the class.
  What's left out doesn't use up the limit.
- An ASCII control character counts as punctuation. Any character beyond ASCII is a level of its
  own.
- Shelf order is the order of the marks' UTF-8 bytes, after any spaces in front.
- A yearly season's refusal names the month and day, and which end it was given for. If neither end
  exists, it names the first. Any numbers can be given, so month 13 and day 0 are refused likewise.
- A yearly season that runs over New Year also has the first days of the year 0, and the last of
  9999.
- A count, nth loan, breakdown or busiest list over ten terms takes about as long as asking of each
  term in turn, and a season's years before and after a history add next to nothing.
- Questions are about as quick when every mark has spaces in front. In building a history, those
  spaces cost about what it takes to read them, however many other marks there are.
