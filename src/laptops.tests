// A laptop copies a message while it's unread, and syncs it back later, opened.
import server/scenarios { remove_file, write_file }
import ./main
import ./workplace {
  counts, leave, open_unread, row_of, send, start_example, text_of, unread_of, waiting_for,
}

data Offline { path: Text, text: Text }

fn copy_unread(person: Str) -> List<Offline> {
  unread_of(person).map(path => Offline { path, text: text_of(path) })
}

fn Offline.sync_back(self) { write_file("{@path.replace("/new/", "/cur/")}:2,S", @text) }

// Ann has opened version 1, and her laptop has the correction to 25 days.
fn with_laptop(scene: fn(Offline)) {
  scenarios.run(main.main, autostart: false, () => {
    start_example()
    _ = open_unread("ann")
    _ = send(leave(25))
    scene(copy_unread("ann")[0])
  })
}

test "a message that turns up opened, and was never corrected, brings the whole notice"
    with scenarios {
  with_laptop(anns => {
    bos = copy_unread("bo")[0]
    _ = send(leave(20, shift: "each"))
    _ = open_unread("ann") + open_unread("bo")
    anns.sync_back()
    bos.sync_back()
    if each(true, false) { expect row_of("ann") == "1, 2, 3 - needs delivery" }
    expect counts("deliver") == "1 delivered, 1 unchanged"
    expect waiting_for("ann").contains("earlier one.\n\n## Allowance\n\nYou have 20 days a year.\n")
    expect counts("deliver") == "2 unchanged" and row_of("bo") == "2, 3 - up to date"

    is_opened = each(true, false)
    if is_opened { _ = open_unread("ann") } else { remove_file(unread_of("ann")[0]) }
    expect counts("deliver") == "2 unchanged"
    expect row_of("ann")
      == "1, 2, 3 - {if is_opened { "up to date" } else { "deleted, perhaps unread" }}"
  })
}

test "she needs nothing more if a later one has corrected it" with scenarios {
  with_laptop(anns => {
    for days in [20, 30] {
      _ = send(leave(days, shift: "each"))
      _ = open_unread("ann")
    }

    anns.sync_back()
    expect counts("deliver") == "2 unchanged" and row_of("ann") == "1, 2, 3, 4 - up to date"
  })
}

test "a later correction that she hasn't opened doesn't make up for it" with scenarios {
  with_laptop(anns => {
    _ = send(leave(20, shift: "each"))
    _ = open_unread("ann")
    _ = send(leave(30, shift: "each"))
    is_deleted = each(true, false)
    if is_deleted { remove_file(unread_of("ann")[0]) }
    anns.sync_back()
    expect counts("deliver") == "1 {if is_deleted { "delivered" } else { "swapped" }}, 1 unchanged"
    expect row_of("ann") == "1, 2, 3 4 yet to read"
  })
}
