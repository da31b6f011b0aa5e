// Checks that in a vocabulary that matches at any word, phrases that end alike take about as long
// as any others. Tests can't count steps, so this compares times.
import completion { Vocabulary }
import random

const address_count = 200_000

// Time that grew with the square of the count would be hundreds of times too much.
const leeway = 3

fn timed(run: fn()) -> Duration {
  start = Clock.monotonic()
  run()
  Clock.monotonic() - start
}

fn some_word(edit rng: random.Rng, size: Int) -> Text {
  Text.from_chars(
    List.filled_by(size, at => Char(u8(if at == 0 { 'A' } else { 'a' }) + u8(rng.below(26))))
  )
}

// Returns how long it takes to store, update and remove the addresses.
fn times_for(addresses: [Text]) -> [Duration; 3] {
  var words = Vocabulary<Int>.new(:any_word)
  storing = timed(() => {
    for id, address in addresses { words.put(address, id, weight: id * 7919 % 1009) }
  })

  // Each in turn becomes the heaviest, and is then removed while it's the heaviest.
  updating = timed(() => {
    for id, address in addresses { words.put(address, id, weight: 2000 + id) }
  })

  last = addresses.size - 1
  (_, street) = addresses[last].cut(' ')
  if words.complete(street else panic("an address has a street"))[0].value != last {
    panic("the wrong completion")
  }

  removing = timed(() => {
    for id, address in reverse addresses {
      if not words.remove(address, id) { panic("an entry was lost") }
    }
  })

  if words.complete("") != [] { panic("a word was left behind") }
  [storing, updating, removing]
}

// A busy machine can slow any one run, so it takes three slow ones to fail.
fn main() {
  var rng = random.new(1)
  alike = List.filled_by(address_count, id => "{id} Main Street")
  unlike =
    List.filled_by(address_count, id => "{id} {some_word(edit rng, 4)} {some_word(edit rng, 6)}")
  for _ in 0..3 {
    (same, others) = (times_for(alike), times_for(unlike))
    Console.print("store, update, remove: {same} on Main Street, and {others} on any street")
    if [0, 1, 2].all(job => same[job] <= others[job] * leeway) { return }
  }

  panic("phrases that end alike take much longer")
}
