// Keeps the best few entries that it's offered, with no value twice.
import ./ranking { Rank }
import ./tree { Entry }

pub data Pick<V: Owned> { entry: read Entry<V>, typos: Size }

pub fn Pick.rank(self) -> Rank { Rank { typos: @typos, standing: @entry.standing } }

pub type Shortlist<V: Owned + Equal> { limit: Size, pub readonly picks: List<Pick<V>> }

pub fn Shortlist.new(limit: Size) -> Shortlist<V> { Shortlist { limit, picks: [] } }

pub fn Shortlist.is_full(self) -> Bool { @picks.size == @limit }

// Whether a new value with this rank would get in. If not, none ever will, since the list only
// gets better.
pub fn Shortlist.has_room_for(self, rank: Rank) -> Bool {
  not @is_full() or (@picks.last() is some(worst) and rank.beats(worst.rank()))
}

// Adds a pick if it's good enough. It takes the place of a worse one with the same value, or else
// of the worst one in a full list.
pub fn Shortlist.offer(edit self, pick: Pick<V>) {
  from pick

  rank = pick.rank()
  if not @has_room_for(rank) { return }

  if @picks.find_where(other => other.entry.value == pick.entry.value) is some(same) {
    if not rank.beats(@picks[same].rank()) { return }
    _ = @picks.remove(same)
  } else if @is_full() {
    _ = @picks.pop()
  }

  @picks.insert(@picks.find_where(other => rank.beats(other.rank())) else @picks.size, pick)
}
