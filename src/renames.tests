// Readers give their messages names that no Maildir program would.
import server/scenarios { read_file }
import ./workplace { counts, files_in, leave, move, row_of, send, text_of, unread_of, with_example }

test "a message with words added to the front or middle of its name is other mail" with scenarios {
  with_example(() => {
    (anns, bos) = (unread_of("ann")[0], unread_of("bo")[0])
    texts = (text_of(anns), text_of(bos))
    (read, seen) = (anns.replace("/new/", "/new/read-"), bos.replace(".errata", "-seen.errata"))
    expect move(anns, read) and move(bos, seen)
    expect counts("deliver") == "2 unchanged"
    expect read_file(read) == texts.0 and read_file(seen) == texts.1
    expect row_of(each("ann", "bo")) == "- - deleted, perhaps unread"
  })
}

// Ann renames her message within new/. It stays through a new version, and counts as opened only
// if it still begins with the delivered name.
fn expect_kept(renamed: fn(Str) -> Text) {
  with_example(() => {
    from = unread_of("ann")[0]
    (text, to) = (text_of(from), "mail/ann/new/{renamed(from.trim_prefix("mail/ann/new/"))}")
    expect move(from, to)
    expect counts("deliver") == "2 unchanged"
    expect row_of("ann")
      == if to.starts_with(from) { "1 - up to date" } else { "- - deleted, perhaps unread" }
    _ = send(leave(25))
    expect read_file(to) == text and files_in("ann/new").size == 2
  })
}

const name_size = 51

test "a message is kept whatever is added to its name, or cut from it, and wherever"
    with scenarios {
  set_time_limit(120s)
  expect_kept(name => {
    expect name.size == name_size
    at = each(0..name_size)
    name[..at] + match each("read-", "7", "a", ".", "_", "") {
      "" => "{name[at + 1..]}"
      added => "{added}{name[at..]}"
    }
  })
}

test "so is one that's given another time" with scenarios {
  expect_kept(
    name => "{each(0, 1_234_567_890, 9_999_999_999)}{name[name.bytes.find_or_end('.')..]}"
  )
}
