import /tests/plain_typos { all_words, typos_by_prefix }

fn matched_part(typed: Str, key: Str, allowed: Size) -> Str? {
  from key

  key[..try longest_match(typed.char_list(), key.char_list(), allowed)]
}

test "a wrong, missing, extra or swapped letter is one typo" {
  typed = each("plamet", "plnet", "plannet", "plnaet", "lpanet", "lanet")
  expect matched_part(typed, "planetarium", 0) is none
  expect matched_part(typed, "planetarium", 1) == "planet"
}

test "the longest prefix that matches is chosen" {
  expect matched_part("helo", "hello there", 1) == "hello"
  expect matched_part("", "hello", 0) == ""
}

test "a matcher agrees with the whole table for every short pair of words" {
  keys = all_words(4).map(word => word.char_list())
  typed = keys[each(0..keys.size)]
  for key in keys {
    typos = typos_by_prefix(typed, key)
    for allowed in 0..=3 {
      expect longest_match(typed, key, allowed) == typos.find_last_where(n => n <= allowed)
    }
  }
}

type Letter = Char where it is 'a'..='c'
type Allowed = Int where 0 <= it <= 4
type Step = push(Letter) | back_to(u8)

test "going back leaves no trace of another path" (
  letters: List<Letter>,
  allowed: Allowed,
  steps: List<Step>,
) {
  typed: List<Char> = letters.map(letter => letter)
  var matcher = Matcher.new(typed, allowed), path = List<Char>()
  for step in steps {
    match step {
      :push(letter) => {
        matcher.push(letter)
        path.push(letter)
      }
      :back_to(depth) => {
        matcher.back_to(depth)
        path.truncate(depth)
      }
    }

    expect matcher.is_match() == (typos_by_prefix(typed, path)[path.size] <= allowed)
  }
}
