// `remind`, run by the real main on a simulated machine.
import server/scenarios { CommandResult, day, move_clock, read_file }
import ./workplace {
  counts, delete_unread, errata, files_in, flag_unread, header_of, hire, make_folder, make_maildir,
  move, open_unread, relocate, row_of, send, send_pay_notice, unread_of, waiting_for, whole_second,
  with_bo,
}

const first = "## Days\n20\n## Keys [depot]\nAsk.\n"
const more_days = "## Days\n25\n## Keys [depot]\nAsk.\n"
const new_keys = "## Days\n20\n## Keys [depot]\nCode 1.\n"

fn remind_now() -> Text { counts("remind --days 0") }

test "a reminder takes an unread message's place in the inbox, with the same text" with scenarios {
  with_bo(first, () => {
    (text, date, id) = (waiting_for("bo"), header_of("bo", "Date"), header_of("bo", "Message-ID"))
    make_folder("mail/bo/.Later/cur")
    flagged = flag_unread("bo", "FT")[0]
    if each(true, false) {
      expect move(flagged, flagged.replace("/cur/", "/.Later/cur/"))
    }

    for _ in 0..2 {
      move_clock(day * 8)
      expect errata(each("remind", "remind leave"))
        == CommandResult { stdout: "leave, version 1: 1 reminded\n" }
      expect header_of("bo", "Subject") == "Reminder: Leave (version 1)"
        and waiting_for("bo") == text
      expect header_of("bo", "Date") != date and header_of("bo", "Message-ID") != id
      expect files_in("bo/new").size == 1 and files_in("bo/.Later/cur").is_empty()
    }
  })
}

test "a correction's reminder replies to the same opened message" with scenarios {
  with_bo(first, () => {
    opened = open_unread("bo")[0]
    _ = send(more_days)
    (text, base) = (waiting_for("bo"), header_of("bo", "In-Reply-To"))
    expect remind_now() == "1 reminded"
    expect header_of("bo", "Subject") == "Reminder: Correction: Leave (version 2)"
    expect waiting_for("bo") == text and header_of("bo", "In-Reply-To") == base and base is not none
    expect read_file(opened) is not none
  })
}

test "a reminder is due N days after the last message, however that's flagged" with scenarios {
  with_bo(first, () => {
    (command, days) = each(("remind", 7), ("remind --days 1", 1), ("remind --days=365 leave", 365))
    for _ in 0..2 {
      move_clock(day * days - 2s)
      _ = flag_unread("bo", "F")
      expect counts(command) == "1 unchanged"
      move_clock(3s)
      expect counts(command) == "1 reminded"
    }
  })
}

test "a message that's dated in the future holds back all but --days 0" with scenarios {
  with_bo(first, () => {
    move_clock(day * -30)
    expect counts("remind") == "1 unchanged" and remind_now() == "1 reminded"
    move_clock(day * 8)
    expect counts("remind") == "1 unchanged"
  })
}

test "any other number of days is refused, and nothing is delivered" with scenarios {
  with_bo(first, () => {
    hire([("bo", "depot")])
    had = unread_of("bo")
    ran = errata("remind --days {each("366", "-1", "1.5", "7d", "x", "", "99999999999999999999")}")
    expect (ran.exit_code, ran.stdout) == (2, "") and ran.stderr.contains("--days")
    expect unread_of("bo") == had
  })
}

test "nobody is reminded who's up to date, or whom the notice doesn't apply to" with scenarios {
  with_bo(first, () => {
    if each(true, false) {
      opened = open_unread("bo")[0]
      expect row_of("bo") == "1 - up to date"
      if each(true, false) { expect move(opened, opened.trim_suffix("S")) }
    } else {
      _ = send("## Keys [depot]\nAsk.\n")
    }

    had = unread_of("bo")
    expect remind_now() == "1 unchanged" and unread_of("bo") == had
  })
}

test "someone who needs delivery gets an ordinary message instead" with scenarios {
  with_bo(first, () => {
    hire([("ann", ""), ("bo", "depot")])
    expect remind_now() == "1 delivered, 1 swapped"
      and header_of("bo", "Subject") == "Leave (version 1)"
  })
}

test "remind fails as deliver does, and goes on to the other people and notices" with scenarios {
  with_bo(first, () => {
    _ = send_pay_notice()
    hire([("ann", ""), ("bo", "")])
    expect move("mail/ann", "mail/away")
    ran = errata("remind --days 0")
    summary = "version 1: 1 reminded, 1 failed\n"
    expect (ran.exit_code, ran.stdout) == (1, "leave, {summary}pay, {summary}")
    expect errata("remind travel").exit_code == 2
  })
}

test "deliver and send leave a reminder alone until it's out of date" with scenarios {
  with_bo(first, () => {
    move_clock(day * 8)
    expect counts("deliver") == "1 unchanged" and counts("remind") == "1 reminded"
    had = unread_of("bo")
    move_clock(day * 8)
    expect counts("deliver") == "1 unchanged" and send(first) == "leave, version 1: 1 unchanged\n"
    expect unread_of("bo") == had
    expect send(new_keys) == "leave, version 2: 1 swapped\n"
    expect header_of("bo", "Subject") == "Leave (version 2)" and counts("remind") == "1 unchanged"
  })
}

test "a later correction builds on an opened reminder" with scenarios {
  with_bo(first, () => {
    _ = remind_now()
    id = header_of("bo", "Message-ID")
    _ = open_unread("bo")
    expect row_of("bo") == "1 - up to date"
    expect send(more_days) == "leave, version 2: 1 corrected\n"
    expect header_of("bo", "Subject") == "Correction: Leave (version 2)"
      and header_of("bo", "In-Reply-To") == id
  })
}

test "someone who deleted a correction is reminded with the whole notice" with scenarios {
  with_bo(first, () => {
    _ = open_unread("bo")
    move_clock(day * 8)
    _ = send(more_days)
    delete_unread("bo")
    expect counts("remind") == "1 unchanged"
    move_clock(day * 8)
    expect counts("deliver") == "1 unchanged" and counts("remind") == "1 reminded"
    expect header_of("bo", "Subject") == "Reminder: Leave (version 2)"
      and header_of("bo", "In-Reply-To") is none
    expect counts("deliver") == "1 unchanged" and remind_now() == "1 reminded"
    expect waiting_for("bo") == whole_second
  })
}

test "they're owed it until they open it or delete it again" with scenarios {
  with_bo(first, () => {
    delete_unread("bo")
    expect send(new_keys) == "leave, version 2: 1 unchanged\n" and remind_now() == "1 reminded"
    expect header_of("bo", "Subject") == "Reminder: Leave (version 2)"
    for draft in [first, more_days, new_keys] { expect send(draft).ends_with(": 1 swapped\n") }
    expect header_of("bo", "Subject") == "Leave (version 5)"
    if each(true, false) { delete_unread("bo") } else { _ = open_unread("bo") }
    expect send(first) == "leave, version 6: 1 unchanged\n" and unread_of("bo").is_empty()
  })
}

test "a deleted message that turns up settles the debt only if it was opened" with scenarios {
  with_bo(first, () => {
    _ = open_unread("bo")
    _ = send(more_days)
    correction = flag_unread("bo", "")[0]
    expect move(correction, "aside") and remind_now() == "1 reminded"
    is_opened = each(true, false)
    expect move("aside", if is_opened { "{correction}S" } else { correction })
    expect remind_now() == "1 withdrawn"
    if is_opened {
      expect row_of("bo") == "1, 2 - up to date"
    } else {
      expect header_of("bo", "Subject") == "Reminder: Leave (version 2)"
    }
  })
}

test "one that turns up unread is withdrawn with its reminder if nothing applies any more"
    with scenarios {
  with_bo(first, () => {
    original = unread_of("bo")[0]
    expect move(original, "aside") and remind_now() == "1 reminded" and move("aside", original)
    expect send("## Keys [depot]\nAsk.\n") == "leave, version 2: 1 withdrawn\n"
    expect unread_of("bo").is_empty() and row_of("bo") == "- - doesn't apply"
  })
}

test "a reminder of an unread message is withdrawn when its change is undone" with scenarios {
  with_bo(first, () => {
    if each(true, false) { delete_unread("bo") } else { _ = open_unread("bo") }
    _ = send(more_days)
    expect remind_now() == "1 reminded" and send(first) == "leave, version 3: 1 withdrawn\n"
  })
}

test "a message that was withdrawn lately holds back a reminder" with scenarios {
  with_bo(first, () => {
    delete_unread("bo")
    move_clock(day * 8)
    _ = send(more_days)
    expect send(first) == "leave, version 3: 1 withdrawn\n" and counts("remind") == "1 unchanged"
    move_clock(day * 8)
    expect counts("remind") == "1 reminded"
  })
}

fn remind_thrice() {
  for _ in 0..3 { expect remind_now() == "1 reminded" }
}

const given_up = "1 unchanged\nask in person: bo"

test "someone who's due a fourth reminder is left alone, and named" with scenarios {
  with_bo(first, () => {
    expect remind_now() == "1 reminded" and row_of("bo") == "- 1 yet to read (1 reminder)"
    delete_unread("bo")
    expect row_of("bo") == "- - deleted, perhaps unread (1 reminder)"
      and remind_now() == "1 reminded"
    expect send(more_days) == "leave, version 2: 1 swapped\n" and remind_now() == "1 reminded"
    had = unread_of("bo")
    expect remind_now() == given_up and unread_of("bo") == had
    expect counts("remind") == "1 unchanged" and counts("deliver") == "1 unchanged"
    delete_unread("bo")
    expect remind_now() == given_up and row_of("bo") == "- - deleted, perhaps unread (3 reminders)"
    expect send(first) == "leave, version 3: 1 delivered\n" and remind_now() == given_up
    hire([("bo", "depot")])
    expect row_of("bo") == "- 3 needs delivery" and remind_now() == "1 swapped"
  })
}

test "they're named under their own notice, in the staff list's order" with scenarios {
  with_bo(first, () => {
    hire([("cy", ""), ("ann", ""), ("bo", "")])
    _ = errata("deliver")
    for _ in 0..3 { expect remind_now() == "3 reminded" }
    _ = open_unread("ann")
    _ = send_pay_notice()
    expect errata("remind --days 0") == CommandResult {
      stdout: "leave, version 1: 3 unchanged\nask in person: cy\nask in person: bo\n"
        + "pay, version 1: 3 reminded\n",
    }
  })
}

test "the count starts again when they open a message" with scenarios {
  with_bo(first, () => {
    remind_thrice()
    _ = open_unread("bo")
    if each(true, false) { expect row_of("bo") == "1 - up to date" }
    _ = send(more_days)
    expect row_of("bo") == "1 2 (correction) yet to read"
    remind_thrice()
    expect remind_now() == given_up
  })
}

test "the count starts again when their unread message is no longer needed" with scenarios {
  with_bo(first, () => {
    way = each("opened", "deleted", "unaffected")
    if way == "opened" { _ = open_unread("bo") }
    if way == "deleted" { delete_unread("bo") }
    _ = send(more_days)
    remind_thrice()
    undone = if way == "unaffected" { "## Keys [depot]\nAsk.\n" } else { first }
    expect send(undone) == "leave, version 3: 1 withdrawn\n" and not row_of("bo").contains("remind")
    _ = send(more_days)
    remind_thrice()
    expect remind_now() == given_up
  })
}

test "the count starts again when their folder changes, but no message gets older" with scenarios {
  with_bo(first, () => {
    remind_thrice()
    if each(true, false) { expect move("mail/bo", "mail/bo2") } else { make_maildir("bo2") }
    relocate("bo", "bo2")
    _ = errata("deliver")
    expect row_of("bo") == "- 1 yet to read" and counts("remind") == "1 unchanged"
    remind_thrice()
    expect remind_now() == given_up
  })
}
