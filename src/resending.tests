// `resend`, run by the real main on a simulated machine.
import server/scenarios { CommandResult, day, move_clock, read_file, write_file }
import ./workplace {
  counts, delete_unread, errata, files_in, flag_unread, header_of, hire, list_staff, make_folder,
  move, open_unread, row_of, send, unread_of, waiting_for, with_bo,
}

const first = "## Days\n20\n## Keys [depot]\nAsk.\n## Pets\nNone.\n"
const more_days = "## Days\n25\n## Keys [depot]\nAsk.\n## Pets\nNone.\n"
const new_keys = "## Days\n20\n## Keys [depot]\nCode 1.\n## Pets\nNone.\n"
const only_keys = "## Keys [depot]\nAsk.\n"

fn resend(version: Int) {
  expect errata("resend leave bo")
    == CommandResult { stdout: "leave, version {version}: resent to bo\n" }
}

test "a fresh copy is the whole of their sections, whatever became of the last message"
    with scenarios {
  with_bo(first, () => {
    opened = open_unread("bo")[0]
    _ = send(more_days)
    make_folder("mail/bo/.Later/cur")
    match each("unread", "filed", "reminded", "resent", "deleted", "opened") {
      "filed" => {
        flagged = flag_unread("bo", "FT")[0]
        expect move(flagged, flagged.replace("/cur/", "/.Later/cur/"))
      }
      "reminded" => _ = errata("remind --days 0")
      "resent" => resend(2)
      "deleted" => delete_unread("bo")
      "opened" => _ = open_unread("bo")
      else => {}
    }

    had = unread_of("bo")
    resend(2)
    expect unread_of("bo") != had and files_in("bo/new").size == 1
    expect header_of("bo", "Subject") == "Leave (version 2)"
      and header_of("bo", "In-Reply-To") is none
    expect waiting_for("bo")
      == "This is version 2 of this notice. It replaces any earlier one.\n\n"
        + "## Days\n\n25\n\n## Pets\n\nNone.\n"
    expect read_file(opened) is not none
    expect files_in("bo/.Later/cur").is_empty() and files_in("bo/tmp").is_empty()
  })
}

test "an opened message that's marked unread again is kept" with scenarios {
  with_bo(first, () => {
    opened = open_unread("bo")[0]
    expect row_of("bo") == "1 - up to date" and move(opened, opened.trim_suffix("S"))
    resend(1)
    expect files_in("bo/cur") == [opened.trim_suffix("S")] and files_in("bo/new").size == 1
  })
}

test "it goes by their present groups, and delivers to nobody else" with scenarios {
  with_bo(first, () => {
    hire([("ann", ""), ("bo", "")])
    _ = errata("deliver")
    anns = unread_of("ann")
    hire([("ann", "depot"), ("bo", "depot"), ("cy", "")])
    resend(1)
    expect waiting_for("bo") == "## Days\n\n20\n\n## Keys\n\nAsk.\n\n## Pets\n\nNone.\n"
    expect unread_of("ann") == anns and unread_of("cy").is_empty()
  })
}

test "they're owed the whole notice until they open it or delete it" with scenarios {
  with_bo(first, () => {
    _ = open_unread("bo")
    resend(1)
    had = unread_of("bo")
    expect row_of("bo") == "1 1 yet to read" and counts("deliver") == "1 unchanged"
    expect unread_of("bo") == had
    for draft in [new_keys, more_days, first] { expect send(draft).ends_with(": 1 swapped\n") }
    expect header_of("bo", "Subject") == "Leave (version 4)"
    if each(true, false) { delete_unread("bo") } else { _ = open_unread("bo") }
    expect send(new_keys) == "leave, version 5: 1 unchanged\n" and unread_of("bo").is_empty()
  })
}

test "they're owed it even if a deleted message turns up opened" with scenarios {
  with_bo(first, () => {
    deleted = flag_unread("bo", "")[0]
    expect move(deleted, "aside")
    resend(1)
    expect move("aside", "{deleted}S")
    expect counts("deliver") == "1 unchanged" and row_of("bo") == "1 1 yet to read"
  })
}

test "they're owed it even if no section applies to them any more" with scenarios {
  with_bo(first, () => {
    if each(true, false) { _ = open_unread("bo") }
    resend(1)
    expect send(only_keys) == "leave, version 2: 1 swapped\n"
    expect waiting_for("bo").ends_with("No part of it applies to you now.\n")
  })
}

test "opening the copy opens its version, and a correction builds on it" with scenarios {
  with_bo(first, () => {
    _ = open_unread("bo")
    _ = send(new_keys)
    resend(2)
    id = header_of("bo", "Message-ID")
    _ = open_unread("bo")
    expect row_of("bo") == "1, 2 - up to date"
    expect send(more_days) == "leave, version 3: 1 corrected\n"
      and header_of("bo", "In-Reply-To") == id
  })
}

test "a deleted copy is like any deleted message" with scenarios {
  with_bo(first, () => {
    _ = open_unread("bo")
    resend(1)
    delete_unread("bo")
    expect row_of("bo") == "1 - deleted, perhaps unread" and counts("deliver") == "1 unchanged"
    expect send(more_days) == "leave, version 2: 1 delivered\n"
  })
}

test "a copy neither adds to the count of reminders nor restarts it" with scenarios {
  with_bo(first, () => {
    _ = open_unread("bo")
    hire([("bo", "depot")])
    _ = errata("deliver")
    for _ in 0..2 { expect counts("remind --days 0") == "1 reminded" }
    way = each("unread", "deleted", "needless")
    if way == "deleted" { delete_unread("bo") }
    if way == "needless" { hire([("bo", "")]) }
    resend(1)
    expect row_of("bo") == "1 1 yet to read (2 reminders)"
    expect counts("remind --days 0") == "1 reminded"
    expect header_of("bo", "Subject") == "Reminder: Leave (version 1)"
    resend(1)
    expect counts("remind --days 0") == "1 unchanged\nask in person: bo"
  })
}

test "a copy holds back a reminder for N days" with scenarios {
  with_bo(first, () => {
    move_clock(day * 8)
    resend(1)
    move_clock(day * 6)
    expect counts("remind") == "1 unchanged"
    move_clock(day * 2)
    expect counts("remind") == "1 reminded"
  })
}

test "a refusal says who or what is wrong, and changes no mail" with scenarios {
  with_bo(first, () => {
    _ = send(only_keys + "## Days [shop]\n20\n")
    hire([("bo", "shop")])
    _ = errata("deliver")
    hire([("bo", "")])
    had = unread_of("bo")
    (operands, why) = each(
      ("pay bo", "pay: there's no such notice"),
      ("../notices/leave bo", "../notices/leave: there's no such notice"),
      ("leave cy", "leave: cy: isn't on the staff list"),
      ("leave Bo", "leave: Bo: isn't on the staff list"),
      ("leave bo", "leave: bo: no section applies to them"),
    )

    expect errata("resend {operands}") == CommandResult { exit_code: 2, stderr: "errata: {why}\n" }
    expect had.size == 1 and unread_of("bo") == had
  })
}

test "a damaged notice is refused" with scenarios {
  with_bo(first, () => {
    write_file("hr/notices/leave.json", "\{")
    ran = errata("resend leave bo")
    expect (ran.exit_code, ran.stdout) == (2, "") and ran.stderr.contains("leave.json")
  })
}

test "mail that can't be reached fails, and leaves nobody owed a copy" with scenarios {
  with_bo(first, () => {
    _ = open_unread("bo")
    gone = each("mail", "mail/bo", "mail/bo/new")
    expect move(gone, "aside")
    ran = errata("resend leave bo")
    expect (ran.exit_code, ran.stdout) == (1, "")
    expect ran.stderr.starts_with("errata: leave: bo: ") and ran.stderr.contains("no such")
    expect move("aside", gone) and row_of("bo") == "1 - up to date"
  })
}

test "someone whose folder was mixed up with theirs still gets the notice" with scenarios {
  with_bo(first, () => {
    hire([("ann", "depot"), ("bo", "")])
    _ = errata("deliver")
    bos = unread_of("bo")
    list_staff([("ann", "bo", "depot"), ("bo", "ann", "")])

    resend(1)
    expect unread_of("bo") == bos and not waiting_for("ann").contains("Keys")
    hire([("ann", "depot"), ("bo", "")])
    _ = errata("deliver")
    expect waiting_for("ann").contains("Keys") and not waiting_for("bo").contains("Keys")
  })
}

test "someone else's damaged history doesn't hold up a newcomer's copy" with scenarios {
  with_bo(first, () => {
    tag = unread_of("bo")[0].split('.').get(1)?.cut('_').0 else panic("a name has a tag")
    expect read_file("hr/people/bo/leave.{tag}.json") is not none
    write_file("hr/people/bo/leave.{tag}.json", "\{")
    hire([("bo", ""), ("cy", "")])
    expect counts("resend leave cy") == "resent to cy" and unread_of("cy").size == 1
    ran = errata("resend leave bo")
    expect (ran.exit_code, ran.stdout) == (1, "") and ran.stderr.starts_with("errata: leave: bo: ")
  })
}
