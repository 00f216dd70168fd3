// Why the tallies that a search finds, once they're named, are the subject's subdivisions.
part of trie

spec fn Trie.has_names(self, listed: [Subdivision], tallies: [Tally], levels: Int) -> Bool {
  listed.size == tallies.size and every at in 0..listed.size {
    listed[at].subject.bytes == @name(tallies[at].first_mark, levels)
      and listed[at].loans == tallies[at].loans
  }
}

// The first mark, from `mark` on, that begins with the name.
spec fn Trie.first_with(self, name: [u8], mark: Size) -> Size {
  decreases @shelf.size - mark
  claim mark <= result, result >= @shelf.size or @begins(result, name)
  claim every earlier in mark..result { not @begins(earlier, name) }

  if mark >= @shelf.size or @begins(mark, name) { mark } else { @first_with(name, mark + 1) }
}

spec fn Trie.tally_for(self, name: [u8], asked: Asked) -> Tally {
  Tally {
    first_mark: @first_with(name, 0),
    loans: @loans_among(name, asked.lent).clamp(0, most_loans),
    baseline: @loans_among(name, asked.baseline).clamp(0, most_loans),
  }
}

proof fn beginnings_keep_order(a: [u8], a_name: [u8], b: [u8], b_name: [u8]) {
  require a.less(b), a_name.is_prefix_of(a), b_name.is_prefix_of(b)
  require not a_name.is_prefix_of(b), not b_name.is_prefix_of(a)
  claim a_name.less(b_name)
}

proof fn names_are_in_order(trie: Trie, a: Tally, b: Tally, goal: Goal) {
  require trie.is_wanted(a, goal), trie.is_wanted(b, goal), goal.levels > 0

  spec (a_name, b_name) =
    (trie.name(a.first_mark, goal.levels), trie.name(b.first_mark, goal.levels))
  claim if a.first_mark < b.first_mark { a_name.less(b_name) }

  if a.first_mark < b.first_mark {
    mark_has_name(trie, a.first_mark, goal.levels)
    if trie.begins(b.first_mark, a_name) {
      mark_has_one_name(trie, b.first_mark, a_name, goal.levels)
    }

    beginnings_keep_order(
      trie.shelf.marks[a.first_mark],
      a_name,
      trie.shelf.marks[b.first_mark],
      b_name,
    )
  }
}

proof fn tally_is_subdivision(trie: Trie, tally: Tally, subject: [u8], levels: Int, goal: Goal) {
  require trie.is_wanted(tally, goal), trie.is_subject(goal.top, subject)
  require levels > 0, goal == goal_for(subject, levels, goal.top, goal.asked)

  spec name = trie.name(tally.first_mark, goal.levels)
  claim trie.can_name(tally, subject, levels), is_subdivision(name, subject, levels)
  claim tally.loans == trie.loans_among(name, goal.asked.lent)
  claim tally.baseline == trie.loans_among(name, goal.asked.baseline), tally.gain() > 0

  mark_has_name(trie, tally.first_mark, goal.levels)

  // The search went by the levels in the class, and the claim goes by the spaces in the name.
  class_has_name(trie.shelf.marks[tally.first_mark], name, goal.levels)
}

proof fn subdivision_has_tally(trie: Trie, name: [u8], subject: [u8], levels: Int, goal: Goal) {
  require is_subdivision(name, subject, levels), trie.gain(name, goal.asked) > 0
  require trie.is_subject(goal.top, subject), goal.asked.lent.size <= most_loans
  require levels > 0, goal == goal_for(subject, levels, goal.top, goal.asked)

  spec tally = trie.tally_for(name, goal.asked)
  claim trie.is_wanted(tally, goal), trie.name(tally.first_mark, goal.levels) == name
  claim tally.gain() == trie.gain(name, goal.asked)

  mark_has_one_name(trie, tally.first_mark, name, goal.levels)
  class_has_name(trie.shelf.marks[tally.first_mark], name, goal.levels)
}

// What a finished search says of its tallies, in whatever order they're put.
spec fn Trie.are_found(self, tallies: [Tally], limit: Int, goal: Goal) -> Bool {
  tallies.size <= limit
    and (every tally in tallies { @is_wanted(tally, goal) })
    and (every j in 0..tallies.size {
      every i in 0..j { tallies[i].first_mark != tallies[j].first_mark }
    })
    and (every tally: Tally {
      if @is_wanted(tally, goal) {
        tallies.has(tally)
          or (tallies.size == limit and every kept in tallies { not is_behind(kept, tally) })
      }
    })
    and (tallies.size == limit
      or goal.asked.baseline != []
      or tallies.sum(tally => tally.loans) == @deep_in(goal.top, goal))
}

proof fn counted_twice(tallies: [Tally], i: Int, j: Int, mark: Size) {
  require 0 <= i < j < tallies.size, tallies[i].first_mark == mark, tallies[j].first_mark == mark
  claim tallies.count(kept => kept.first_mark == mark) >= 2
}

proof fn search_has_ended(trie: Trie, best: Shortlist, tallies: [Tally], goal: Goal) {
  require trie.is_searching([], best, goal), is_permutation(tallies, best.tallies())
  claim trie.are_found(tallies, best.limit, goal)

  prove every j in 0..tallies.size {
    every i in 0..j { tallies[i].first_mark != tallies[j].first_mark }
  } by {
    mark = tallies[i].first_mark
    counted_twice(tallies, i, j, mark)
  }
}

proof fn tallies_are_leaders(
  trie: Trie,
  tallies: [Tally],
  subject: [u8],
  levels: Int,
  limit: Int,
  goal: Goal,
) {
  require trie.are_found(tallies, limit, goal)
  require trie.is_subject(goal.top, subject), goal.asked.lent.size <= most_loans
  require levels > 0, goal == goal_for(subject, levels, goal.top, goal.asked)
  claim trie.are_leaders(tallies, subject, levels, limit, goal.asked)
  claim every j in 0..tallies.size {
    every i in 0..j {
      if tallies[i].first_mark < tallies[j].first_mark {
        trie.name(tallies[i].first_mark, goal.levels)
          .less(trie.name(tallies[j].first_mark, goal.levels))
      }
    }
  } by {
    names_are_in_order(trie, tallies[i], tallies[j], goal)
  }

  prove every tally in tallies {
    name = trie.name(tally.first_mark, goal.levels)
    trie.can_name(tally, subject, levels)
      and is_subdivision(name, subject, levels)
      and tally.loans == trie.loans_among(name, goal.asked.lent)
      and tally.baseline == trie.loans_among(name, goal.asked.baseline)
      and tally.gain() > 0
  } by {
    tally_is_subdivision(trie, tally, subject, levels, goal)
  }

  prove every name: Text {
    if is_subdivision(name, subject, levels) and trie.gain(name, goal.asked) > 0 {
      (any tally in tallies { trie.name(tally.first_mark, goal.levels) == name.bytes })
        or (tallies.size == limit and every tally in tallies {
          trie.is_ahead(tally, goal.levels, name, trie.gain(name, goal.asked))
        })
    }
  } by {
    subdivision_has_tally(trie, name, subject, levels, goal)
  }
}

// With no baseline, those that gained most are the busiest.
proof fn leaders_are_busiest(
  trie: Trie,
  tallies: [Tally],
  listed: [Subdivision],
  subject: [u8],
  levels: Int,
  limit: Int,
  lent: [MarkNumber],
) {
  require trie.are_leaders(tallies, subject, levels, limit, only(lent))
  require trie.has_names(listed, tallies, level_count(subject) + levels)
  claim trie.are_busiest(listed, subject, levels, limit, lent)
  claim if trie.are_ranked(tallies, level_count(subject) + levels) { is_ranked(listed) }
  claim listed.sum(found => found.loans) == tallies.sum(tally => tally.loans)
}

proof fn own_loans_are_the_rest(trie: Trie, goal: Goal, subject: [u8]) {
  require trie.is_subject(goal.top, subject), goal == goal_for(subject, 1, goal.top, goal.asked)
  claim trie.own_loans(subject, goal.asked.lent) + trie.deep_in(goal.top, goal)
    == trie.loans_among(subject, goal.asked.lent)

  prove every mark in 0..trie.shelf.size {
    is_own(trie.shelf.marks[mark], subject)
      == (trie.begins(mark, subject) and not trie.reaches(mark, goal))
  } by {
    own_has_no_more_levels(trie.shelf.marks[mark], subject)
  }
}
