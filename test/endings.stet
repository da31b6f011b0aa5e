// Checks that in a vocabulary that matches at any word, phrases that end alike take about as long
// as any others. Tests can't count steps, so this compares times.
import completion { Vocabulary }
import random
import ./timing { check_speed, time_of }

const address_count = 200_000

// Time that grew with the square of the count would be hundreds of times too much.
const leeway = 3

fn some_word(edit rng: random.Rng, size: Int) -> Text {
  Text.from_chars(
    List.filled_by(size, at => Char(u8(if at == 0 { 'A' } else { 'a' }) + u8(rng.below(26))))
  )
}

// Returns how long it takes to store, update and remove the addresses.
fn times_for(addresses: [Text]) -> [Duration; 3] {
  var words = Vocabulary<Int>.new(:any_word)
  storing = time_of(() => {
    for id, address in addresses { words.put(address, id, weight: id * 7919 % 1009) }
  })

  // Each in turn becomes the heaviest, and is then removed while it's the heaviest.
  updating = time_of(() => {
    for id, address in addresses { words.put(address, id, weight: 2000 + id) }
  })

  last = addresses.size - 1
  (_, street) = addresses[last].cut(' ')
  if words.complete(street else panic("an address has a street"))[0].value != last {
    panic("the wrong completion")
  }

  removing = time_of(() => {
    for id, address in reverse addresses {
      if not words.remove(address, id) { panic("an entry was lost") }
    }
  })

  if words.complete("") != [] { panic("a word was left behind") }
  [storing, updating, removing]
}

fn main() {
  var rng = random.new(1)
  alike = List.filled_by(address_count, id => "{id} Main Street")
  unlike =
    List.filled_by(address_count, id => "{id} {some_word(edit rng, 4)} {some_word(edit rng, 6)}")
  check_speed("phrases that end alike", () => {
    (same, others) = (times_for(alike), times_for(unlike))
    Console.print("store, update, remove: {same} on Main Street, and {others} on any street")
    [0, 1, 2].all(job => same[job] <= others[job] * leeway)
  })
}
