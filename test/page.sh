#!/bin/sh
# Adds the package to a new web page, which keeps a vocabulary of each kind in a variable.
set -eu
package=$PWD
folder=$(mktemp -d)
trap 'rm -rf "$folder"' EXIT

cd "$folder"
stet new page web
cd page
stet add "$package" search/completion

cat > site/src/app.stet <<'END'
import search/completion { Vocabulary }

var by_start = Vocabulary<Int>.new()
var by_word = Vocabulary<Int>.new(:any_word)

fn shown(words: Vocabulary<Int>) -> Text {
  words.complete("new").map(one => "[{one.typed}]{one.rest} {one.typos}").join(", ")
}

view Page() {
  <main>
    <button on.click={
      @by_start.put("New York", 1, weight: 9)
      @by_word.put("New York", 1, weight: 9)
    }>"Store"</button>
    <button on.click={
      _ = @by_start.remove("New York", 1)
      _ = @by_word.remove("New York", 1)
    }>"Remove"</button>
    <p>{shown(@by_start)}</p>
    <p>{shown(@by_word)}</p>
  </main>
}
END

cat > site/src/app.tests <<'END'
import test_tabs { css, open_tab }

test "one event stores a phrase, and another removes it" with test_tabs {
  tab = open_tab("/")
  tab.click("Store")
  expect tab.texts(css("p")) == ["[New] York 0", "[New] York 0"]
  tab.click("Remove")
  expect tab.texts(css("p")) == ["", ""]
}
END

stet test
stet build
