// Counts and ranks a library's loans by subject and period.

pub module
