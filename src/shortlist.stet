// Keeps the best few entries that it's offered, with no value twice.
import ./buckets { Entry }
import ./ranking { Rank }

pub data Pick<V: Owned> { entry: read Entry<V>, typos: Size }

pub fn Pick.rank(self) -> Rank { Rank { typos: @typos, standing: @entry.standing } }

pub type Shortlist<V: Owned + Equal> { pub readonly limit: Size, pub readonly picks: List<Pick<V>> }
  claim @picks.size <= @limit
  claim every later in 0..@picks.size {
    every earlier in 0..later {
      not is_repeat(@picks[earlier].entry, @picks[later].entry)
        and not @picks[later].rank().beats(@picks[earlier].rank())
    }
  }

pub fn Shortlist.new(limit: Size) -> Shortlist<V> { Shortlist { limit, picks: [] } }

pub fn Shortlist.is_full(self) -> Bool { @picks.size == @limit }

// Whether a new value with this rank would get in. If not, none ever will, since the list only
// gets better.
pub fn Shortlist.has_room_for(self, rank: Rank) -> Bool {
  not @is_full() or (@picks.last() is some(worst) and rank.beats(worst.rank()))
}

// Adds a pick if it's good enough. It takes the place of a worse one with the same value, or else
// of the worst one in a full list.
pub fn Shortlist.offer(edit self, pick: Pick<V>) {
  from pick

  claim @covers(pick.entry, pick.typos) and @improves_on(old self)
  claim @is_full() or not (old self).is_full()
  claim every kept in @picks { identical(kept, pick) or (old self).holds(kept) }

  rank = pick.rank()
  if not @has_room_for(rank) { return }

  if @picks.find_where(other => is_repeat(other.entry, pick.entry)) is some(same) {
    if not rank.beats(@picks[same].rank()) { return }
    _ = @picks.remove(same)
  } else if @is_full() {
    _ = @picks.pop()
  }

  @picks.insert(@picks.find_where(other => rank.beats(other.rank())) else @picks.size, pick)
}

// Whether two entries have the same value. One with a NaN in it doesn't even equal itself, so it's
// known by its standing, or each pass of a search would add it again.
pub fn is_repeat<V: Owned + Equal>(a: Entry<V>, b: Entry<V>) -> Bool {
  a.value == b.value or (a.standing == b.standing and a.value != a.value and b.value != b.value)
}

// Whether an entry with this many typos needs no place in the list. Either its value is there
// already with a rank that's as good, or the list is full of picks that are.
pub spec fn Shortlist.covers(self, entry: Entry<V>, typos: Int) -> Bool {
  (any pick in @picks {
    is_repeat(pick.entry, entry) and pick.is_as_good_as(entry, typos)
  }) or (@picks.size == @limit and every pick in @picks { pick.is_as_good_as(entry, typos) })
}

pub spec fn Pick.is_as_good_as(self, entry: Entry<V>, typos: Int) -> Bool {
  @typos < typos or (@typos == typos and not entry.standing.beats(@entry.standing))
}

pub spec fn Shortlist.holds(self, wanted: Pick<V>) -> Bool {
  any pick in @picks { identical(pick, wanted) }
}

// What was covered stays covered, and never gets in.
pub spec fn Shortlist.improves_on(self, earlier: Shortlist<V>) -> Bool {
  @limit == earlier.limit
    and (every entry: Entry<V>, typos: Size {
      if earlier.covers(entry, typos) { @covers(entry, typos) }
    })
    and every pick in @picks {
      earlier.holds(pick) or not earlier.covers(pick.entry, pick.typos)
    }
}
