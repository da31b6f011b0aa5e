// Laws about several calls. This file is only here for its proofs, and users can't import it.
import ./completion { Session, Vocabulary }

// Typing any character and deleting it restores the same suggestions.
pub fn type_and_delete(edit session: Session, key: Char, words: Vocabulary<Int>) {
  claim session.typed == old session.typed
  claim session.suggestions(words) == (old session).suggestions(words)

  session.press(key)
  session.backspace()
}
