// Ann's unread message is copied to other Maildirs, and opened there.
import server/scenarios { read_file }
import ./workplace {
  copy_maildir, counts, errata, hire, leave, list_staff, move, open_unread, relocate, row_of, send,
  unread_of, with_example,
}

test "a copy that Bo opens in his subfolder doesn't count for Ann" with scenarios {
  with_example(() => {
    copy_maildir("ann", "bo/.Ann")
    opened = open_unread("bo/.Ann")[0]
    for _ in 0..2 { expect row_of("ann") == "- 1 yet to read" }
    expect send(leave(25)) == "leave, version 2: 2 swapped\n"
    expect unread_of("ann").size == 1 and read_file(opened) is not none
  })
}

test "nor does the original, if a newcomer opens it after her mail is copied" with scenarios {
  with_example(() => {
    copy_maildir("ann", "ann2")
    list_staff([("ann", "ann2", "depot drivers"), ("bo", "bo", ""), ("cy", "ann", "")])
    _ = open_unread("ann")
    expect counts("deliver") == "1 delivered, 2 unchanged"
    expect row_of("ann") == "- 1 yet to read"
    expect send(leave(25)) == "leave, version 2: 3 swapped\n" and unread_of("ann2").size == 1
  })
}

test "a copy that Bo marks unread again is kept, and still doesn't count for Ann" with scenarios {
  with_example(() => {
    copy_maildir("ann", "bo/.Ann")
    opened = open_unread("bo/.Ann")[0]
    expect errata("report").exit_code == 0 and move(opened, opened.trim_suffix("S"))
    expect send(leave(25)) == "leave, version 2: 2 swapped\n"
    expect unread_of("ann").size == 1 and read_file(opened.trim_suffix("S")) is not none
  })
}

test "a Maildir is the same one after it's renamed, or restored in its place" with scenarios {
  with_example(() => {
    opened = open_unread("ann")[0]
    list_staff([("cy", "ann", "")])
    expect errata("report").exit_code == 0 and move(opened, opened.trim_suffix("S"))
    hire([("ann", "depot")])
    expect move("mail/ann", "mail/ann2")
    if each(true, false) { relocate("ann", "ann2") } else { copy_maildir("ann2", "ann") }
    expect row_of("ann") == "1 - up to date"
  })
}
