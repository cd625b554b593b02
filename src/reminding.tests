// `remind`, run by the real main on a simulated machine.
import server/scenarios { CommandResult, day, move_clock, read_file, remove_file, write_file }
import ./main
import ./workplace {
  counts, errata, files_in, flag_unread, hire, make_folder, make_maildir, move, open_unread,
  relocate, send, text_of, unread_of, waiting_for,
}

const first = "## Days\n20\n## Keys [depot]\nAsk.\n"
const more_days = "## Days\n25\n## Keys [depot]\nAsk.\n"
const new_keys = "## Days\n20\n## Keys [depot]\nCode 1.\n"

// Bo, who isn't in the depot, has just been sent the first version.
fn with_bo(scene: fn()) {
  scenarios.run(main.main, autostart: false, () => {
    hire([("bo", "")])
    _ = send(first)
    scene()
  })
}

fn remind_now() -> Text { counts("remind --days 0") }

// A header of Bo's one unread message.
fn header(name: Str) -> Text? {
  [path] = unread_of("bo") else panic("Bo should have one unread message")
  line = try text_of(path).lines().first_where(line => line.starts_with("{name}: "))
  "{line.trim_prefix("{name}: ")}"
}

fn bos_row() -> Text {
  errata("report").stdout.lines()[2].words().list()[1..].join(" ")
}

test "a reminder takes an unread message's place in the inbox, with the same text" with scenarios {
  with_bo(() => {
    (text, date, id) = (waiting_for("bo"), header("Date"), header("Message-ID"))
    make_folder("mail/bo/.Later/cur")
    flagged = flag_unread("bo", "FT")[0]
    if each(true, false) {
      expect move(flagged, flagged.replace("/cur/", "/.Later/cur/"))
    }

    for _ in 0..2 {
      move_clock(day * 8)
      expect errata(each("remind", "remind leave"))
        == CommandResult { stdout: "leave, version 1: 1 reminded\n" }
      expect header("Subject") == "Reminder: Leave (version 1)" and waiting_for("bo") == text
      expect header("Date") != date and header("Message-ID") != id
      expect files_in("bo/new").size == 1 and files_in("bo/.Later/cur").is_empty()
    }
  })
}

test "a correction's reminder replies to the same opened message" with scenarios {
  with_bo(() => {
    opened = open_unread("bo")[0]
    _ = send(more_days)
    (text, base) = (waiting_for("bo"), header("In-Reply-To"))
    expect remind_now() == "1 reminded"
    expect header("Subject") == "Reminder: Correction: Leave (version 2)"
    expect waiting_for("bo") == text and header("In-Reply-To") == base and base is not none
    expect read_file(opened) is not none
  })
}

test "a reminder is due N days after the last message, however that's flagged" with scenarios {
  with_bo(() => {
    (command, days) = each(("remind", 7), ("remind --days 1", 1), ("remind --days=365 leave", 365))
    for _ in 0..2 {
      move_clock(day * days - 2s)
      _ = flag_unread("bo", "F")
      expect counts(command) == "1 unchanged"
      move_clock(3s)
      expect counts(command) == "1 reminded"
    }
  })
}

test "a message that's dated in the future holds back all but --days 0" with scenarios {
  with_bo(() => {
    move_clock(day * -30)
    expect counts("remind") == "1 unchanged" and remind_now() == "1 reminded"
    move_clock(day * 8)
    expect counts("remind") == "1 unchanged"
  })
}

test "any other number of days is refused, and nothing is delivered" with scenarios {
  with_bo(() => {
    hire([("bo", "depot")])
    had = unread_of("bo")
    ran = errata("remind --days {each("366", "-1", "1.5", "7d", "x", "", "99999999999999999999")}")
    expect (ran.exit_code, ran.stdout) == (2, "") and ran.stderr.contains("--days")
    expect unread_of("bo") == had
  })
}

test "nobody is reminded who's up to date, or whom the notice doesn't apply to" with scenarios {
  with_bo(() => {
    if each(true, false) {
      opened = open_unread("bo")[0]
      expect bos_row() == "1 - up to date"
      if each(true, false) { expect move(opened, opened.trim_suffix("S")) }
    } else {
      _ = send("## Keys [depot]\nAsk.\n")
    }

    had = unread_of("bo")
    expect remind_now() == "1 unchanged" and unread_of("bo") == had
  })
}

test "someone who needs delivery gets an ordinary message instead" with scenarios {
  with_bo(() => {
    hire([("ann", ""), ("bo", "depot")])
    expect remind_now() == "1 delivered, 1 swapped" and header("Subject") == "Leave (version 1)"
  })
}

test "remind fails as deliver does, and goes on to the other people and notices" with scenarios {
  with_bo(() => {
    write_file("other", "Notice: pay\nSubject: Pay\nFrom: hr@example.com\n## Day\nFriday\n")
    expect errata("send other").exit_code == 0
    hire([("ann", ""), ("bo", "")])
    expect move("mail/ann", "mail/away")
    ran = errata("remind --days 0")
    summary = "version 1: 1 reminded, 1 failed\n"
    expect (ran.exit_code, ran.stdout) == (1, "leave, {summary}pay, {summary}")
    expect errata("remind travel").exit_code == 2
  })
}

test "deliver and send leave a reminder alone until it's out of date" with scenarios {
  with_bo(() => {
    move_clock(day * 8)
    expect counts("deliver") == "1 unchanged" and counts("remind") == "1 reminded"
    had = unread_of("bo")
    move_clock(day * 8)
    expect counts("deliver") == "1 unchanged" and send(first) == "leave, version 1: 1 unchanged\n"
    expect unread_of("bo") == had
    expect send(new_keys) == "leave, version 2: 1 swapped\n"
    expect header("Subject") == "Leave (version 2)" and counts("remind") == "1 unchanged"
  })
}

test "a later correction builds on an opened reminder" with scenarios {
  with_bo(() => {
    _ = remind_now()
    id = header("Message-ID")
    _ = open_unread("bo")
    expect bos_row() == "1 - up to date"
    expect send(more_days) == "leave, version 2: 1 corrected\n"
    expect header("Subject") == "Correction: Leave (version 2)" and header("In-Reply-To") == id
  })
}

fn delete_unread() { remove_file(unread_of("bo")[0]) }

const whole_second =
  "This is version 2 of this notice. It replaces any earlier one.\n\n## Days\n\n25\n"

test "someone who deleted a correction is reminded with the whole notice" with scenarios {
  with_bo(() => {
    _ = open_unread("bo")
    move_clock(day * 8)
    _ = send(more_days)
    delete_unread()
    expect counts("remind") == "1 unchanged"
    move_clock(day * 8)
    expect counts("deliver") == "1 unchanged" and counts("remind") == "1 reminded"
    expect header("Subject") == "Reminder: Leave (version 2)" and header("In-Reply-To") is none
    expect counts("deliver") == "1 unchanged" and remind_now() == "1 reminded"
    expect waiting_for("bo") == whole_second
  })
}

test "they're owed it until they open it or delete it again" with scenarios {
  with_bo(() => {
    delete_unread()
    expect send(new_keys) == "leave, version 2: 1 unchanged\n" and remind_now() == "1 reminded"
    expect header("Subject") == "Reminder: Leave (version 2)"
    for draft in [first, more_days, new_keys] { expect send(draft).ends_with(": 1 swapped\n") }
    expect header("Subject") == "Leave (version 5)"
    if each(true, false) { delete_unread() } else { _ = open_unread("bo") }
    expect send(first) == "leave, version 6: 1 unchanged\n" and unread_of("bo").is_empty()
  })
}

test "a deleted message that turns up settles the debt only if it was opened" with scenarios {
  with_bo(() => {
    _ = open_unread("bo")
    _ = send(more_days)
    correction = flag_unread("bo", "")[0]
    expect move(correction, "aside") and remind_now() == "1 reminded"
    is_opened = each(true, false)
    expect move("aside", if is_opened { "{correction}S" } else { correction })
    expect remind_now() == "1 withdrawn"
    if is_opened {
      expect bos_row() == "1, 2 - up to date"
    } else {
      expect header("Subject") == "Reminder: Leave (version 2)"
    }
  })
}

test "one that turns up unread is withdrawn with its reminder if nothing applies any more"
    with scenarios {
  with_bo(() => {
    original = unread_of("bo")[0]
    expect move(original, "aside") and remind_now() == "1 reminded" and move("aside", original)
    expect send("## Keys [depot]\nAsk.\n") == "leave, version 2: 1 withdrawn\n"
    expect unread_of("bo").is_empty() and bos_row() == "- - doesn't apply"
  })
}

test "a reminder of an unread message is withdrawn when its change is undone" with scenarios {
  with_bo(() => {
    if each(true, false) { delete_unread() } else { _ = open_unread("bo") }
    _ = send(more_days)
    expect remind_now() == "1 reminded" and send(first) == "leave, version 3: 1 withdrawn\n"
  })
}

test "a message that was withdrawn lately holds back a reminder" with scenarios {
  with_bo(() => {
    delete_unread()
    move_clock(day * 8)
    _ = send(more_days)
    expect send(first) == "leave, version 3: 1 withdrawn\n" and counts("remind") == "1 unchanged"
    move_clock(day * 8)
    expect counts("remind") == "1 reminded"
  })
}

fn remind_thrice() {
  for _ in 0..3 { expect remind_now() == "1 reminded" }
}

const given_up = "1 unchanged\nask in person: bo"

test "someone who's due a fourth reminder is left alone, and named" with scenarios {
  with_bo(() => {
    expect remind_now() == "1 reminded" and bos_row() == "- 1 yet to read (1 reminder)"
    delete_unread()
    expect bos_row() == "- - deleted, perhaps unread (1 reminder)" and remind_now() == "1 reminded"
    expect send(more_days) == "leave, version 2: 1 swapped\n" and remind_now() == "1 reminded"
    had = unread_of("bo")
    expect remind_now() == given_up and unread_of("bo") == had
    expect counts("remind") == "1 unchanged" and counts("deliver") == "1 unchanged"
    delete_unread()
    expect remind_now() == given_up and bos_row() == "- - deleted, perhaps unread (3 reminders)"
    expect send(first) == "leave, version 3: 1 delivered\n" and remind_now() == given_up
    hire([("bo", "depot")])
    expect bos_row() == "- 3 needs delivery" and remind_now() == "1 swapped"
  })
}

test "they're named under their own notice, in the staff list's order" with scenarios {
  with_bo(() => {
    hire([("cy", ""), ("ann", ""), ("bo", "")])
    _ = errata("deliver")
    for _ in 0..3 { expect remind_now() == "3 reminded" }
    _ = open_unread("ann")
    write_file("other", "Notice: pay\nSubject: Pay\nFrom: hr@example.com\n## Day\nFriday\n")
    _ = errata("send other")
    expect errata("remind --days 0") == CommandResult {
      stdout: "leave, version 1: 3 unchanged\nask in person: cy\nask in person: bo\n"
        + "pay, version 1: 3 reminded\n",
    }
  })
}

test "the count starts again when they open a message" with scenarios {
  with_bo(() => {
    remind_thrice()
    _ = open_unread("bo")
    if each(true, false) { expect bos_row() == "1 - up to date" }
    _ = send(more_days)
    expect bos_row() == "1 2 (correction) yet to read"
    remind_thrice()
    expect remind_now() == given_up
  })
}

test "the count starts again when their unread message is no longer needed" with scenarios {
  with_bo(() => {
    way = each("opened", "deleted", "unaffected")
    if way == "opened" { _ = open_unread("bo") }
    if way == "deleted" { delete_unread() }
    _ = send(more_days)
    remind_thrice()
    undone = if way == "unaffected" { "## Keys [depot]\nAsk.\n" } else { first }
    expect send(undone) == "leave, version 3: 1 withdrawn\n" and not bos_row().contains("remind")
    _ = send(more_days)
    remind_thrice()
    expect remind_now() == given_up
  })
}

test "the count starts again when their folder changes, but no message gets older" with scenarios {
  with_bo(() => {
    remind_thrice()
    if each(true, false) { expect move("mail/bo", "mail/bo2") } else { make_maildir("bo2") }
    relocate("bo", "bo2")
    _ = errata("deliver")
    expect bos_row() == "- 1 yet to read" and counts("remind") == "1 unchanged"
    remind_thrice()
    expect remind_now() == given_up
  })
}
