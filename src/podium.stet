// Keeps the best few standings that it's told of, to say how good an entry has to be.
import ./ranking { Standing, no_standing }

// `bar` is the worst of `count` standings, once there are that many.
pub type Podium { count: Size, standings: Heap<Standing>, pub readonly bar: Standing }

pub fn Podium.new(count: Size, bar: Standing) -> Podium {
  require count > 0

  Podium { count, standings: Heap(), bar }
}

// Whether an entry has this standing, and it's as good as the bar.
pub inline fn Podium.allows(self, standing: Standing) -> Bool {
  not @bar.beats(standing) and standing != no_standing
}

// Counts a standing if it's allowed, and returns whether it is. It's from a group whose best is
// `counted`, which mustn't be counted twice.
pub inline fn Podium.admits(edit self, standing: Standing, counted: Standing) -> Bool {
  claim result == (old self).allows(standing) and not (old @bar).beats(@bar)

  if not @allows(standing) { return false }
  if standing.serial != counted.serial { @add(standing) }
  true
}

fn Podium.add(edit self, standing: Standing) {
  claim not (old @bar).beats(@bar)

  if @standings.size < @count {
    @standings.push(standing, is_worse)
  } else {
    _ = @standings.replace_first(standing, is_worse)
  }

  if @standings.size == @count and @standings.peek() is some(worst) { @bar = @bar.or_better(worst) }
}

fn is_worse(a: Standing, b: Standing) -> Bool { b.beats(a) }

// Whether an entry with this standing is as good as the bar. This is for claims.
pub spec fn Podium.wants(self, standing: Standing) -> Bool {
  standing.beats(no_standing) and not @bar.beats(standing)
}
