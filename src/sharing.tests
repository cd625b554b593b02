// Ann's unread message is copied to other Maildirs, and opened there.
import server/scenarios { read_file, write_file }
import ./main
import ./workplace {
  copy_maildir, counts, leave, open_unread, relocate, row_of, send, start_example, text_of,
  unread_of,
}

fn after_first_send(scene: fn()) {
  scenarios.run(main.main, autostart: false, () => {
    start_example()
    scene()
  })
}

test "a copy that Bo opens in his subfolder doesn't count for Ann" with scenarios {
  after_first_send(() => {
    copy_maildir("ann", "bo/.Ann")
    opened = open_unread("bo/.Ann")[0]
    for _ in 0..2 { expect row_of("ann") == "- 1 yet to read" }
    expect send(leave(25)) == "leave, version 2: 2 swapped\n"
    expect unread_of("ann").size == 1 and read_file(opened) is not none
  })
}

test "nor does the original, if a newcomer opens it after her mail is copied" with scenarios {
  after_first_send(() => {
    copy_maildir("ann", "ann2")
    relocate("ann", "ann2")
    write_file("hr/staff.csv", text_of("hr/staff.csv") + "cy,cy@example.com,ann,\n")
    _ = open_unread("ann")
    expect counts("deliver") == "1 delivered, 2 unchanged"
    expect row_of("ann") == "- 1 yet to read"
    expect send(leave(25)) == "leave, version 2: 3 swapped\n" and unread_of("ann2").size == 1
  })
}
