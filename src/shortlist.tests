import ./ranking { Standing }

type Few = Int where 0 <= it <= 4
data Offer { value: Few, typos: Few, weight: Few }

test "a shortlist has the best offer for each of the best values" (
  offers: List<Offer>,
  limit: Few,
) {
  entries = List.filled_by(offers.size, serial => Entry<Int> {
    value: offers[serial].value,
    standing: Standing { weight: offers[serial].weight, serial },
  })

  var shortlist = Shortlist<Int>.new(limit)
  for serial, offer in offers {
    shortlist.offer(Pick { entry: entries[serial], typos: offer.typos })
  }

  var seen = Set<Int>(), serials = List.filled_by(offers.size, serial => serial)
  serials.sort_by(serial => (offers[serial].typos, -offers[serial].weight))
  serials.retain(serial => seen.add(offers[serial].value))
  expect shortlist.picks.map(pick => pick.entry.standing.serial) == serials.first_items(limit)
}
