# borrowing

A Stet package that counts and ranks a library's loans by subject and period. See SPEC.md.
