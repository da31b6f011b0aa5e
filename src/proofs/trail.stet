// A match, with one way of lining it up with what was typed. None of this is compiled.
//
// To prove that a search misses no match, each of its shortcuts is shown to keep any such trail.
import ../band { Band, has_count }
import ../keys { PackedKey }
import ../typos { distance, fewest_typos }
import ./table { are_counts_before, cell, ends_in_swap, is_typed, next_cell }

// After some letters of the word, `count` typed ones are used, with `spare` typos left. If it's
// swapping, the last letter was the first of a swapped pair, which is paid for already.
pub spec data Stage { count: Int, spare: Int, is_swapping: Bool }

// `word` is the prefix of `key` that matches, and `stages` has one for each of its prefixes.
pub spec data Trail {
  typed: List<Char>,
  typos: Int,
  key: PackedKey,
  word: List<Char>,
  stages: List<Stage>,
}

// Whether one letter of the word, and then any extra typed ones, can lead to the next stage.
pub spec fn Stage.leads_to(self, next: Stage, typed: [Char], letter: Int) -> Bool {
  (spent, used) = (@spare - next.spare, next.count - @count)
  if next.is_swapping {
    return not @is_swapping and spent == 1 and used == 1 and is_typed(typed, @count + 1, letter)
  }

  is_right =
    spent >= 0 and used == spent + 1 and is_typed(typed, @count - Int(@is_swapping), letter)
  is_right or (not @is_swapping and spent > 0 and spent - 1 <= used <= spent)
}

spec fn stage_in(stages: [Stage], depth: Int) -> Stage {
  if 0 <= depth < stages.size {
    stages[depth]
  } else {
    Stage { count: 0, spare: 0, is_swapping: false }
  }
}

spec fn Stage.is_affordable(self, typed: [Char], word: [Char], typos: Int, depth: Int) -> Bool {
  0 <= @count <= typed.size
    and @spare >= 0
    and cell(typed, word, @count, depth) + @spare <= typos
    and (not @is_swapping
      or (@count > 0 and cell(typed, word, @count - 1, depth) + @spare <= typos))
}

// Whether these stages lead from the start to `count` typed letters and `depth` of the word.
spec fn are_stages(
  stages: [Stage],
  typed: [Char],
  word: [Char],
  typos: Int,
  count: Int,
  depth: Int,
) -> Bool {
  opaque

  (first, last) = (stage_in(stages, 0), stage_in(stages, depth))
  0 <= depth <= word.size
    and stages.size == depth + 1
    and first.count + first.spare == typos
    and not first.is_swapping
    and last == settled(typed, word, typos, count, depth)
    and (every at in 0..=depth { stages[at].is_affordable(typed, word, typos, at) })
    and every at in 0..depth { stages[at].leads_to(stages[at + 1], typed, Int(word[at])) }
}

spec fn settled(typed: [Char], word: [Char], typos: Int, count: Int, depth: Int) -> Stage {
  Stage { count, spare: typos - cell(typed, word, count, depth), is_swapping: false }
}

// Reads the stages off the table of distances, from the end back.
spec fn stages_to(typed: [Char], word: [Char], typos: Int, count: Int, depth: Int) -> [Stage] {
  opaque

  require 0 <= count <= typed.size,
    0 <= depth <= word.size,
    cell(typed, word, count, depth) <= typos
  decreases count + depth
  claim are_stages(result, typed, word, typos, count, depth)

  proof next_cell(typed, word, count, depth)

  (cost, last) = (cell(typed, word, count, depth), settled(typed, word, typos, count, depth))
  if depth == 0 { return [last] }

  proof next_cell(typed, word, 0, depth - 1)
  if cost == cell(typed, word, count, depth - 1) + 1 {
    before = stages_to(typed, word, typos, count, depth - 1)
    proof one_more_stage(before, typed, word, typos, count, depth - 1, count)
    return before + [last]
  }

  if cost == cell(typed, word, count - 1, depth - 1) + Int(typed[count - 1] != word[depth - 1]) {
    before = stages_to(typed, word, typos, count - 1, depth - 1)
    proof one_more_stage(before, typed, word, typos, count - 1, depth - 1, count)
    return before + [last]
  }

  if cost == cell(typed, word, count - 1, depth) + 1 {
    before = stages_to(typed, word, typos, count - 1, depth)
    proof one_extra_letter(before, typed, word, typos, count, depth)
    return before.with_item_at(depth, last)
  }

  before = stages_to(typed, word, typos, count - 2, depth - 2)
  proof one_swap(before, typed, word, typos, count, depth)
  before + [Stage { ..last, count: count - 1, is_swapping: true }] + [last]
}

proof fn one_more_stage(
  stages: [Stage],
  typed: [Char],
  word: [Char],
  typos: Int,
  count: Int,
  depth: Int,
  next: Int,
) {
  last = settled(typed, word, typos, next, depth + 1)

  require are_stages(stages, typed, word, typos, count, depth),
    0 <= depth < word.size,
    0 <= next <= typed.size,
    last.spare >= 0
  require settled(typed, word, typos, count, depth).leads_to(last, typed, Int(word[depth]))

  claim are_stages(stages + [last], typed, word, typos, next, depth + 1)
}

proof fn one_extra_letter(
  stages: [Stage],
  typed: [Char],
  word: [Char],
  typos: Int,
  count: Int,
  depth: Int,
) {
  last = settled(typed, word, typos, count, depth)

  require are_stages(stages, typed, word, typos, count - 1, depth),
    depth > 0,
    count <= typed.size,
    last.spare >= 0
  require cell(typed, word, count, depth) == cell(typed, word, count - 1, depth) + 1

  claim depth < stages.size
    and are_stages(stages.with_item_at(depth, last), typed, word, typos, count, depth)
}

proof fn one_swap(
  stages: [Stage],
  typed: [Char],
  word: [Char],
  typos: Int,
  count: Int,
  depth: Int,
) {
  last = settled(typed, word, typos, count, depth)
  half = Stage { ..last, count: count - 1, is_swapping: true }

  require are_stages(stages, typed, word, typos, count - 2, depth - 2),
    ends_in_swap(typed, word, count, depth),
    last.spare >= 0
  require cell(typed, word, count, depth) == cell(typed, word, count - 2, depth - 2) + 1

  claim are_stages(stages + [half] + [last], typed, word, typos, count, depth)
}

pub spec fn Trail.size(self) -> Int { @word.size }

pub spec fn Trail.at(self, depth: Int) -> Stage {
  opaque

  stage_in(@stages, depth)
}

// A stage's count, as a Band numbers it.
pub spec fn Trail.j(self, depth: Int) -> Int { @at(depth).count + 2 - depth }

pub spec fn Trail.is_valid(self) -> Bool {
  opaque

  claim if result {
    @key.is_valid() and @size() <= @key.size() and distance(@typed, @word) <= @typos
  }

  claim if result {
    @at(0).count + @at(0).spare == @typos and not @at(0).is_swapping
  }

  claim if result {
    @at(@size()).count == @typed.size and not @at(@size()).is_swapping
  }

  proof unfold are_stages(@stages, @typed, @word, @typos, @typed.size, @size())
  proof unfold cell(@typed, @word, @typed.size, @size())

  @key.is_valid()
    and @size() <= @key.size()
    and (every depth in 0..@size() { Int(@word[depth]) == @key.letter(depth) })
    and are_stages(@stages, @typed, @word, @typos, @typed.size, @size())
}

// Every match has a trail.
pub spec fn trail_for(typed: [Char], key: PackedKey, typos: Int) -> Trail {
  opaque

  claim result.typed == typed and result.typos == typos and result.key == key
  claim if key.is_valid() and fewest_typos(typed, key.spelling()) <= typos { result.is_valid() }

  word = key.spelling()[..closest_size(typed, key.spelling())]
  proof unfold cell(typed, word, typed.size, word.size)
  stages: [Stage] = if cell(typed, word, typed.size, word.size) <= typos {
    stages_to(typed, word, typos, typed.size, word.size)
  } else {
    []
  }

  trail = Trail { typed, typos, key, word, stages }
  proof unfold trail.is_valid()
  trail
}

spec fn closest_size(typed: [Char], key: [Char]) -> Int {
  claim 0 <= result <= key.size and distance(typed, key[..result]) == fewest_typos(typed, key)

  if key.size == 0 or distance(typed, key) == fewest_typos(typed, key) {
    key.size
  } else {
    closest_size(typed, key[..key.size - 1])
  }
}

pub proof fn stage_of(trail: Trail, depth: Int) {
  require trail.is_valid(), 0 <= depth <= trail.size()

  stage = trail.at(depth)
  claim 0 <= stage.count <= trail.typed.size and stage.spare >= 0
  claim cell(trail.typed, trail.word, stage.count, depth) + stage.spare <= trail.typos
  claim if stage.is_swapping {
    stage.count > 0
      and cell(trail.typed, trail.word, stage.count - 1, depth) + stage.spare <= trail.typos
  }

  claim if depth < trail.size() {
    Int(trail.word[depth]) == trail.key.letter(depth)
      and stage.leads_to(trail.at(depth + 1), trail.typed, trail.key.letter(depth))
  }
}

// Whether a band has the stage that a trail is at after `depth` letters.
pub spec fn Trail.is_in(self, band: Band, depth: Int) -> Bool {
  @is_valid()
    and @typos <= 2
    and 0 <= depth <= @size()
    and band.has(@at(depth).spare, @j(depth), @at(depth).is_swapping)
}

pub proof fn in_first_band(trail: Trail) {
  require trail.is_valid(), 0 <= trail.typos <= 2
  claim trail.is_in(Band.start(trail.typos), 0)
}

pub proof fn in_next_band(trail: Trail, band: Band, depth: Int, same: u32) {
  require trail.is_in(band, depth), depth < trail.size()
  require every j in 0..5 {
    if is_typed(trail.typed, depth + j - 2, trail.key.letter(depth)) { has_count(same, j) }
  }

  claim trail.is_in(band.after(same), depth + 1)

  stage_of(trail, depth)
  stage_of(trail, depth + 1)
  (spare, j) = (trail.at(depth).spare, trail.j(depth))
  with_extras(band, same, spare, j)
}

pub proof fn with_extras(band: Band, same: u32, spare: Int, j: Int) {
  require band.is_narrow()

  next = band.after(same)
  claim if 0 <= spare < 3 and 0 <= j < 5 and band.leads_to(same, spare, j) {
    next.reaches(spare, j)
      and (spare < 1 or j > 3 or next.reaches(spare - 1, j + 1))
      and (spare < 2 or j > 2 or next.reaches(spare - 2, j + 2))
  }
}
