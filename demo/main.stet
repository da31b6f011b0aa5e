// A search box for cities. It types each argument a key at a time, with < for a backspace, and
// prints the suggestions after every key.
import completion { Options, Session, Vocabulary }

data City { name: Text, country: Text }

fn add_city(edit cities: Vocabulary<City>, names: [Str], country: Str, thousands: Int) {
  city = City { name: names[0], country }
  for name in names { cities.put(name, city, weight: thousands) }
}

fn some_cities() -> Vocabulary<City> {
  var cities = Vocabulary<City>.new()
  add_city(edit cities, ["São Paulo", "Sampa"], "Brazil", 11_450)
  add_city(edit cities, ["New York", "New York City", "NYC"], "US", 8_800)
  add_city(edit cities, ["Santiago", "Santiago de Chile"], "Chile", 6_250)
  add_city(edit cities, ["Mumbai", "Bombay"], "India", 12_440)
  add_city(edit cities, ["Munich", "München"], "Germany", 1_510)
  add_city(edit cities, ["San Diego"], "US", 1_390)
  add_city(edit cities, ["San Francisco", "Frisco"], "US", 870)
  add_city(edit cities, ["Newcastle"], "UK", 300)
  add_city(edit cities, ["Newcastle"], "Australia", 350)
  cities
}

fn type_keys(cities: Vocabulary<City>, keys: Str) {
  var session = Session.new(Options { limit: 3 })
  for key in keys.chars {
    if key == '<' { session.backspace() } else { session.press(key) }
    shown =
      session.suggestions(cities).map(city => "[{city.typed}]{city.rest} ({city.value.country})")
    Console.print("{session.typed.pad_end(10)} {shown.join(", ")}".trim_end())
  }
}

fn main() {
  cities = some_cities()
  if Env.args().is_empty() { type_keys(cities, "mun<bm") }
  for keys in Env.args() { type_keys(cities, keys.utf8_lossy()) }
}
