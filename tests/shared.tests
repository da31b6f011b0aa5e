// A server can keep a vocabulary in its shared state.
import completion { Completion, Matching, Session, Vocabulary }
import shared_state { SharedState }
import tasks
import ./helpers { shown }

type State { words: Vocabulary<Int> }

locked port Shop = SharedState<State>

fn completed(typed: Str) -> List<Text> {
  shown(shared_state.read(Shop, state => state.words.complete(typed)))
}

test "one change to shared state stores a phrase, and another removes it" {
  with Shop = shared_state.new(State { words: Vocabulary.new(each(Matching.all)) }) {
    shared_state.change(Shop, (state, _) => state.words.put("New York", 1, weight: 9))
    expect completed("new") == ["[New] York 0"]
    expect shared_state.change(Shop, (state, _) => state.words.remove("New York", 1))
    expect completed("new") == []
  }
}

test "tasks that change a shared vocabulary at the same time lose nothing" {
  with Shop = shared_state.new(State { words: Vocabulary.new(each(Matching.all)) }) {
    simulate(() => {
      _ = tasks.map([1, 2, 3], id => {
        shared_state.change(Shop, (state, _) => state.words.put("town {id}", id, weight: id))
        expect completed("town {id}")[0] == "[town {id}] 0"
      })
    })

    expect completed("town") == ["[town] 3 0", "[town] 2 0", "[town] 1 0"]
  }
}

// The compiler refuses this port if any part of these types borrows, even a field that's only for
// proofs. A bound such as `T: Owned` doesn't look at those.
type Everything { words: Vocabulary<Text>, session: Session, list: List<Completion<Text>> = [] }

locked port Keeper = SharedState<Everything>

test "each of the package's types can be kept in shared state" {
  with Keeper = shared_state.new(Everything { words: Vocabulary.new(), session: Session.new() }) {
    shared_state.change(Keeper, (state, _) => {
      state.words.put("tea", "green", weight: 1)
      state.list = state.session.suggestions(state.words)
    })

    expect shared_state.read(Keeper, state => state.list.map(one => one.value)) == ["green"]
  }
}
