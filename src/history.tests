fn fate_after(fate: Fate, found: [Copy]) -> Fate {
  history = History { letters: [Letter { name: "a", version: 1, groups: [], fate }] }
  history.observe(found).letters[0].fate
}

const unread = Copy { place: :new, letter: "a" }
const opened = Copy { place: :cur, letter: "a", suffix: ":2,S" }

test "an opened letter stays opened, even if it's deleted or marked unread" {
  expect fate_after(each(Fate.all), [opened]) == :opened
  expect fate_after(:opened, []) == :opened
  expect fate_after(:opened, [unread]) == :opened
}

test "after a crash, the file shows how far a move got" {
  expect fate_after(:moving, [copies.held_copy("a")]) == :withdrawn
  expect fate_after(:moving, [unread]) == :unread
  expect fate_after(:moving, []) == :lost
}

test "a letter that never left tmp/ is told from one that was taken back" {
  held = copies.held_copy("a")
  expect fate_after(each(Fate.sending, Fate.unsent), [held]) == :unsent
  expect fate_after(:unsent, []) == :unsent
  expect fate_after(:sending, [unread]) == :unread
  expect fate_after(:sending, []) == :lost
}

test "a reader who links and then unlinks can open a letter that we've just withdrawn" {
  expect fate_after(:moving, [copies.held_copy("a"), opened]) == :opened
}

test "a letter that disappears is deleted, until it comes back" {
  expect fate_after(:unread, [Copy { ..opened, letter: "b" }]) == :deleted
  expect fate_after(:deleted, [unread]) == :unread
  expect fate_after(:withdrawn, []) == :withdrawn
}

test "a history that was saved with no folder is taken to be about the present one" {
  saved = `{"letters":[{"name":"a","version":1,"groups":[],"fate":"deleted"}]}`
  past = json.decode_saved<History>(saved)
  expect past.for_folder("ann") == History { ..past, folder: "ann" }
}
