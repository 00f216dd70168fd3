// Keeps the few that gained most, of the subdivisions that it's offered.

// A subdivision that hasn't been named yet, with its loans and those that they're compared with.
// A riser's baseline is what it had in the first season. In any other list it's 0.
pub data Tally { first_mark: Size, loans: Size, baseline: Size }

pub inline fn Tally.gain(self) -> Int { @loans - @baseline }

// The tallies only go into a heap once there are `limit` of them, since until then all are kept.
pub type Shortlist { pub readonly limit: Size, filling: List<Tally>, best: Heap<Tally> }
  claim (@best.size == 0 and @filling.size < @limit)
    or (@filling.size == 0 and @best.size == @limit > 0)
  claim is_heap(@best.items(), is_behind)

pub spec fn Shortlist.tallies(self) -> List<Tally> {
  if @best.size == 0 { @filling } else { @best.items() }
}

// The tally is on the list, or else the list is full of others that aren't behind it.
pub spec fn Shortlist.accounts_for(self, tally: Tally) -> Bool {
  @tallies().has(tally)
    or (@tallies().size == @limit and every kept in @tallies() { not is_behind(kept, tally) })
}

// This is what becomes of an earlier list when it's offered a tally.
pub spec fn Shortlist.was_offered(self, tally: Tally, earlier: Shortlist) -> Bool {
  (before, after) = (earlier.tallies(), @tallies())
  @limit == earlier.limit
    and after.size == min(before.size + 1, @limit)
    and (every other: Tally {
      if other == tally or earlier.accounts_for(other) { @accounts_for(other) }
    })
    and (every kept in after { kept == tally or before.has(kept) })
    and (every mark: Size {
      after.count(kept => kept.first_mark == mark)
        <= before.count(kept => kept.first_mark == mark) + Int(tally.first_mark == mark)
    })
    and (before.size == @limit
      or after.sum(kept => kept.loans) == before.sum(kept => kept.loans) + tally.loans)
}

// A tally that gained less than this would be left off.
pub spec fn Shortlist.is_least(self, gain: Int) -> Bool {
  gain >= 1 and (@tallies().size == @limit or gain == 1) and every tally: Tally {
    if 0 < tally.gain() < gain { @accounts_for(tally) }
  }
}

pub inline fn Shortlist.new(limit: Size) -> Shortlist {
  require limit > 0
  claim result.limit == limit, result.tallies() == []

  var filling = List<Tally>()
  filling.reserve(16)
  Shortlist { limit, filling, best: Heap() }
}

pub inline fn Shortlist.offer(edit self, tally: Tally) {
  claim @was_offered(tally, old self)

  if @best.is_empty() {
    @filling.push(tally)
    if @filling.size == @limit { @best = Heap.of(replace(edit @filling, []), is_behind) }
  } else if @best.peek() is some(last) and is_behind(last, tally) {
    _ = @best.replace_first(tally, is_behind)
  }
}

// The least gain that could still earn a place.
pub inline fn Shortlist.least(self) -> Size {
  claim @is_least(result)

  if @best.peek() is some(last) { max(last.gain(), 1) } else { 1 }
}

pub inline fn Shortlist.into_list(take self) -> List<Tally> {
  claim result == @tallies()

  if @best.is_empty() { take @filling } else { @best.into_list() }
}

// Ties go by shelf order.
pub inline fn is_behind(a: Tally, b: Tally) -> Bool {
  (a.gain() < b.gain()) | ((a.gain() == b.gain()) & (a.first_mark > b.first_mark))
}
