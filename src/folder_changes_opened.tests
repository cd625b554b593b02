// Ann's folder changes after a message to her was opened.
import tasks
import server/scenarios { read_file, remove_file, write_file }
import ./main
import ./workplace {
  counts, errata, hire, history_of, list_staff, make_maildir, move, open_unread, relocate, row_of,
  send, send_pay_notice, text_of, unread_of, waiting_for, whole_second,
}

// Version 1 was opened in the folder ann, and a report saw that. The scene gets its path. The
// folder ann2 is empty, and is nobody's yet.
fn after_opening(scene: fn(Str)) {
  scenarios.run(main.main, autostart: false, () => {
    hire([("ann", "")])
    make_maildir("ann2")
    _ = send("## Days\n20\n")
    opened = open_unread("ann")[0]
    expect row_of("ann") == "1 - up to date"
    scene(opened)
  })
}

// Moves a message to the same place in the folder ann2.
fn bring(path: Str) { expect move(path, path.replace("/ann/", "/ann2/")) }

test "a message that was opened in the wrong folder doesn't count" with scenarios {
  after_opening(opened => {
    text = text_of(opened)
    relocate("ann", "ann2")
    if each(true, false) { expect row_of("ann") == "- - needs delivery" }
    expect counts("deliver") == "1 delivered"
    expect waiting_for("ann2") == "## Days\n\n20\n" and row_of("ann") == "- 1 yet to read"
    expect read_file(opened) == text
  })
}

test "an opened message that came along counts, and can then be deleted" with scenarios {
  after_opening(opened => {
    moved = opened.replace("/ann/", "/ann2/").replace(":2,S", each(":2,S", ":2,"))
    expect move(opened, moved)
    relocate("ann", "ann2")
    expect row_of("ann") == "1 - up to date"
    remove_file(moved)
    expect counts("deliver") == "1 unchanged" and row_of("ann") == "1 - up to date"
  })
}

test "nothing is decided until the new folder can be listed" with scenarios {
  after_opening(_ => {
    relocate("ann", "later")
    expect errata("deliver").stdout == "leave, version 1: 1 failed\n"
    expect row_of("ann") == "? ? couldn't be checked"
    has_come = each(true, false)
    expect move(if has_come { "mail/ann" } else { "mail/ann2" }, "mail/later")
    expect counts("deliver") == if has_come { "1 unchanged" } else { "1 delivered" }
  })
}

test "the whole notice replaces an unread correction to what was left behind" with scenarios {
  after_opening(_ => {
    _ = send("## Days\n25\n")
    bring(unread_of("ann")[0])
    relocate("ann", "ann2")
    expect counts("deliver") == "1 swapped"
    expect waiting_for("ann2") == whole_second
  })
}

test "the whole notice still comes if she opens that correction first" with scenarios {
  after_opening(_ => {
    _ = send("## Days\n25\n")
    bring(unread_of("ann")[0])
    relocate("ann", "ann2")
    expect row_of("ann") == "- 2 (correction) needs delivery"
    _ = open_unread("ann2")
    expect row_of("ann") == "2 - needs delivery"
    expect counts("deliver") == "1 delivered"
    expect waiting_for("ann2") == whole_second
    _ = open_unread("ann2")
    expect counts("deliver") == "1 unchanged" and row_of("ann") == "2 - up to date"
  })
}

test "a message that wasn't the last that she read is only left out" with scenarios {
  after_opening(_ => {
    _ = send("## Days\n25\n")
    bring(open_unread("ann")[0])
    relocate("ann", "ann2")
    expect counts("deliver") == "1 unchanged" and row_of("ann") == "2 - up to date"
  })
}

test "a message that turns up later counts again, whatever its flags" with scenarios {
  after_opening(opened => {
    relocate("ann", "ann2")
    expect counts("deliver") == "1 delivered"
    moved = opened.replace("/ann/", "/ann2/").replace(":2,S", each(":2,S", ":2,"))
    expect move(opened, moved)
    expect counts("deliver") == "1 withdrawn" and row_of("ann") == "1 - up to date"
    expect send("## Days\n25\n") == "leave, version 2: 1 corrected\n"
    expect read_file(moved) is not none
  })
}

test "a message that's marked unread again is kept when its folder is someone else's"
    with scenarios {
  after_opening(opened => {
    unmarked = opened.trim_suffix("S")
    expect move(opened, unmarked)
    has_left = each(true, false)
    list_staff(
      if has_left { [("bo", "ann", "")] } else { [("bo", "ann", ""), ("ann", "ann2", "")] }
    )
    _ = send("## Days\n25\n")
    expect read_file(unmarked) is not none
    expect errata("report").stdout.lines()[2] == "bo      -       2       yet to read"
  })
}

test "so is one that was only seen opened while its folder was someone else's" with scenarios {
  after_opening(_ => {
    _ = send("## Days\n25\n")
    list_staff([("ann", "ann2", ""), ("bo", "ann", "")])
    opened = open_unread("ann")[0]
    expect errata("report").exit_code == 0
    expect move(opened, opened.trim_suffix("S"))
    if each(true, false) { list_staff([("ann", "ann", "")]) }
    _ = send("## Days\n30\n")
    expect read_file(opened.trim_suffix("S")) is not none
  })
}

test "someone else's letter isn't withdrawn while a history can't be read" with scenarios {
  after_opening(opened => {
    expect move(opened, opened.trim_suffix("S"))
    history = history_of("ann")
    write_file(history, "damaged")
    write_file("hr/people/notes.txt", "This isn't a person.")
    list_staff([("bo", "ann", ""), ("cy", "ann2", "")])
    ran = errata("deliver")
    expect (ran.exit_code, ran.stdout) == (1, "leave, version 1: 1 delivered, 1 failed\n")
    expect ran.stderr.starts_with("errata: leave: bo: {history}: ")
    expect read_file(opened.trim_suffix("S")) is not none

    remove_file(history)
    expect counts("deliver") == "1 swapped, 1 unchanged"
  })
}

test "she gets the whole notice once, if runs overlap or one is killed" with scenarios {
  set_time_limit(120s)
  after_opening(opened => {
    _ = send("## Days\n25\n")
    bring(unread_of("ann")[0])
    relocate("ann", "ann2")
    if each(true, false) {
      _ = simulate(() => errata("deliver"))
      expect errata("deliver").exit_code == 0
    } else {
      (first, second, report) = simulate(
        only: [],
        () => tasks.all(() => errata("deliver"), () => errata("deliver"), () => errata("report")),
      )
      expect [first, second, report].all(ran => ran.exit_code == 0)
    }

    expect waiting_for("ann2") == whole_second and row_of("ann") == "- 2 yet to read"
    expect read_file(opened) is not none
  })
}

test "an opened message is kept if her folder was lent while she couldn't be visited"
    with scenarios {
  after_opening(_ => {
    _ = send("## Days\n25\n")
    has_left = each(true, false)
    list_staff(
      if has_left { [("bo", "ann", "")] } else { [("bo", "ann", ""), ("ann", "missing", "")] }
    )
    opened = open_unread("ann")[0]
    _ = errata("report")
    expect move(opened, opened.trim_suffix("S"))
    list_staff([("ann", "ann", "")])
    expect send("## Days\n30\n") == "leave, version 3: 1 corrected\n"
    expect read_file(opened.trim_suffix("S")) is not none
  })
}

test "one run keeps her opened message of each notice, in a folder that's now Bo's" with scenarios {
  after_opening(leave => {
    _ = send_pay_notice()
    opened = [leave, open_unread("ann")[0]]
    expect errata("report").exit_code == 0
    for path in opened { expect move(path, path.trim_suffix("S")) }
    list_staff([("bo", "ann", "")])
    expect errata("deliver").stdout
      == "leave, version 1: 1 delivered\npay, version 1: 1 delivered\n"
    for path in opened { expect read_file(path.trim_suffix("S")) is not none }
  })
}
