// These tests run the real main on a simulated machine.
import server/scenarios { CommandResult, main_host, read_file, remove_file, write_file }
import ./workplace {
  delete_unread, errata, files_in, flag_unread, hire, history_of, list_staff, make_folder,
  make_maildir, move, open_unread, relocate, send, send_pay_notice, text_of, unread_of, waiting_for,
  write_draft,
}

const first = "## Days\n20\n## Keys [depot]\nAsk.\n"
const more_days = "## Days\n25\n## Keys [depot]\nAsk.\n"
const new_keys = "## Days\n20\n## Keys [depot]\nCode 1.\n"

// Ann works in the depot and Bo doesn't. Both have the first version, unread.
fn after_first_version(scene: fn()) {
  scenarios.run(main, autostart: false, () => {
    hire([("ann", "depot"), ("bo", "")])
    expect send(first) == "leave, version 1: 2 delivered\n"
    scene()
  })
}

test "each person gets their own sections, and sending again changes nothing" with scenarios {
  after_first_version(() => {
    expect waiting_for("ann") == "## Days\n\n20\n\n## Keys\n\nAsk.\n"
    expect waiting_for("bo") == "## Days\n\n20\n"
    had = unread_of("ann")
    expect send(first) == "leave, version 1: 2 unchanged\n"
    expect unread_of("ann") == had
  })
}

test "an unread copy is swapped, and an opened one is corrected" with scenarios {
  after_first_version(() => {
    opened = open_unread("ann")[0]
    text = text_of(opened)
    if each(true, false) { _ = flag_unread("bo", "") }
    expect send(more_days) == "leave, version 2: 1 swapped, 1 corrected\n"
    expect waiting_for("ann").ends_with("you.\n\n## Changed: Days\n\n25\n\nIt used to say:\n> 20\n")
    expect waiting_for("bo").ends_with("earlier one.\n\n## Days\n\n25\n")
    expect text_of(opened) == text
    expect files_in("bo/tmp").is_empty()
  })
}

test "nobody is corrected about someone else's section" with scenarios {
  after_first_version(() => {
    _ = open_unread("ann") + open_unread("bo")
    expect send(new_keys) == "leave, version 2: 1 corrected, 1 unchanged\n"
    expect unread_of("bo").is_empty()
  })
}

test "an unread correction is replaced by one from the version that was opened" with scenarios {
  after_first_version(() => {
    _ = open_unread("ann") + open_unread("bo")
    _ = send(more_days)
    expect send(new_keys) == "leave, version 3: 1 corrected, 1 withdrawn\n"
    expect waiting_for("ann").starts_with("You opened version 1 ")
    expect not waiting_for("ann").contains("Days")
    expect unread_of("bo").is_empty()
  })
}

test "an unread copy is withdrawn from a subfolder, and other mail is left alone" with scenarios {
  after_first_version(() => {
    make_folder("mail/bo/.Later/new")
    filed = unread_of("bo")[0]
    expect move(filed, filed.replace("/new/", "/.Later/new/"))
    others = ["mail/bo/new/1.M2P3.host", "mail/bo/tmp/1.M4P5.host", "mail/bo/new/1.0_0.errata"]
    for path in others { write_file(path, "hello") }
    expect send(more_days) == "leave, version 2: 2 swapped\n"
    expect files_in("bo/.Later/new").is_empty()
    for path in others { expect read_file(path) == "hello" }
  })
}

test "a deleted copy is sent again only when its sections change, and then whole" with scenarios {
  after_first_version(() => {
    delete_unread("bo")
    expect send(new_keys) == "leave, version 2: 1 swapped, 1 unchanged\n"
    expect send(more_days) == "leave, version 3: 1 delivered, 1 swapped\n"
    expect waiting_for("bo").starts_with("This is version 3 ")
  })
}

test "deliver catches up with the staff list" with scenarios {
  after_first_version(() => {
    _ = open_unread("bo")
    hire([("ann", ""), ("bo", "depot"), ("cy", "")])
    expect errata(each("deliver", "deliver leave"))
      == CommandResult { stdout: "leave, version 1: 1 delivered, 1 swapped, 1 corrected\n" }
    expect not waiting_for("ann").contains("Keys")
    expect waiting_for("bo").ends_with("## New: Keys\n\nAsk.\n")
  })
}

test "two people whose folders were mixed up get their own once that's put right" with scenarios {
  after_first_version(() => {
    list_staff([("ann", "bo", "depot"), ("bo", "ann", "")])
    expect errata("deliver") == CommandResult { stdout: "leave, version 1: 2 swapped\n" }
    expect waiting_for("bo") == "## Days\n\n20\n\n## Keys\n\nAsk.\n"
    expect waiting_for("ann") == "## Days\n\n20\n"
  })
}

test "a Maildir that's renamed keeps its letters and their fates" with scenarios {
  after_first_version(() => {
    _ = open_unread("ann")
    for name in ["ann", "bo"] { expect move("mail/{name}", "mail/{name}2") }
    list_staff([("ann", "ann2", "depot"), ("bo", "bo2", "")])
    expect errata("deliver").stdout == "leave, version 1: 2 unchanged\n"
    delete_unread("bo2")
    expect errata("report").stdout.lines()[2..4]
      == ["ann     1       -       up to date", "bo      -       -       deleted, perhaps unread"]
  })
}

test "someone whose folder is changed and changed back reads the notice once" with scenarios {
  after_first_version(() => {
    make_maildir("other")
    relocate("bo", "other")
    expect errata("deliver").stdout == "leave, version 1: 1 delivered, 1 unchanged\n"
    relocate("other", "bo")
    expect errata("deliver").exit_code == 0
    expect open_unread("bo").size == 1
    expect errata("deliver").stdout == "leave, version 1: 2 unchanged\n"
  })
}

test "someone who deleted a correction and then moved hears when it's undone" with scenarios {
  after_first_version(() => {
    _ = open_unread("ann")
    _ = send(more_days)
    delete_unread("ann")
    if each(true, false) { expect errata("report").exit_code == 0 }
    expect move("mail/ann", "mail/ann2")
    relocate("ann", "ann2")
    expect send(first) == "leave, version 3: 1 delivered, 1 swapped\n"
    expect waiting_for("ann2").ends_with("earlier one.\n\n## Days\n\n20\n\n## Keys\n\nAsk.\n")
  })
}

test "one broken Maildir doesn't stop the others" with scenarios {
  after_first_version(() => {
    expect move("mail/ann", "mail/away")
    write_draft("draft", more_days)
    expect errata("send draft") == CommandResult {
      exit_code: 1,
      stdout: "leave, version 2: 1 swapped, 1 failed\n",
      stderr: "errata: leave: ann: \"mail/ann\": no such file or folder\n",
    }

    expect move("mail/away", "mail/ann")
    expect errata("deliver").stdout == "leave, version 2: 1 swapped, 1 unchanged\n"
  })
}

test "a mistake in the input publishes nothing" with scenarios {
  after_first_version(() => {
    write_draft("bad", "## Days\n")
    expect errata("send bad")
      == CommandResult { exit_code: 2, stderr: "errata: bad: line 4: this section has no text\n" }
    write_draft("good", more_days)
    write_file("hr/staff.csv", "name,address,folder,groups\nann,nobody,ann,\n")
    expect errata("send good") == CommandResult {
      exit_code: 2,
      stderr: "errata: hr/staff.csv: ann has an invalid address\n",
    }

    hire([("ann", "depot")])
    expect errata("deliver").stdout == "leave, version 1: 1 unchanged\n"
    expect errata("deliver travel").exit_code == 2
  })
}

// Checks that a draft is refused, and that every file in the office and the mail is as it was.
fn expect_refused(draft: Str, why: Str) {
  before = office_and_mail()
  write_file("draft", draft)
  expect errata("send draft") == CommandResult { exit_code: 2, stderr: "errata: draft: {why}\n" }
  expect office_and_mail() == before and not before.is_empty()
}

fn office_and_mail() -> List<(Text, Text)> {
  main_host().edit_disk(disk => {
    disk.files
      .filter((path, _) => path.contains("hr/") or path.contains("mail/"))
      .map((path, contents) => (path, contents.utf8_lossy()))
  })
}

const headers = "Notice: leave\nSubject: Leave\nFrom: hr@example.com\n"

test "a group in the wrong brackets is refused" with scenarios {
  after_first_version(() => {
    (slip, line_number) = each(
      ("## Pay (depot)", 6),
      ("## Pay (Depot only)", 6),
      ("## Pay \{DEPOT}", 6),
      ("## Pay <depot.>", 6),
      ("**Pay [Depot]**", 6),
      ("## Pay [shop]\nFor [the\ndepot] alone:", 8),
    )
    expect_refused(
      "{headers}## Days\n25\n{slip}\nA bonus.\n",
      "line {line_number}: only a heading like '## Title [group]' restricts a section (found the group depot)",
    )
  })
}

test "a file that was cut short before its first section is refused" with scenarios {
  after_first_version(() => {
    _ = open_unread("ann")
    (rest, line_number) = each(("", 4), ("\n", 5))
    expect_refused(headers + rest, "line {line_number}: the notice has no section")
  })
}

test "a version with no section that's already published is still delivered" with scenarios {
  after_first_version(() => {
    _ = open_unread("ann")
    empty = `{"name":"leave","subject":"Leave","sender_address":"hr@example.com","sections":{}}`
    saved = text_of("hr/notices/leave.json").trim_suffix("]}")
    write_file("hr/notices/leave.json", "{saved},{empty}]}")
    expect errata("deliver").stdout == "leave, version 2: 1 corrected, 1 withdrawn\n"
    expect waiting_for("ann").ends_with("## No longer applies to you: Keys\n")
  })
}

test "a name of more than 200 characters is refused" with scenarios {
  after_first_version(() => {
    expect_refused(
      headers.replace("leave", "a".repeat(each(201, 234))) + first,
      "line 1: a notice's name can have at most 200 characters",
    )
    write_file("draft", headers.replace("leave", "a".repeat(200)) + first)
    expect errata("send draft").stdout.ends_with("a, version 1: 2 delivered\n")
  })
}

test "a longer name that's already published is still delivered" with scenarios {
  after_first_version(() => {
    name = "a".repeat(210)
    saved = text_of("hr/notices/leave.json").replace("leave", name)
    write_file("hr/notices/{name}.json", saved.replace(`"tag":"`, `"tag":"x`))
    expect errata("deliver {name}") == CommandResult { stdout: "{name}, version 1: 2 delivered\n" }
  })
}

test "a group that nobody is in gets a warning" with scenarios {
  after_first_version(() => {
    write_draft("draft", "## Keys [depto]\nAsk.\n")
    expect errata("send draft") == CommandResult {
      stdout: "leave, version 2: 2 withdrawn\n",
      stderr: "errata: warning: 'Keys' is for the group depto, which nobody is in\n",
    }
  })
}

test "the report shows who has opened which version" with scenarios {
  after_first_version(() => {
    hire([("ann", "depot"), ("bo", ""), ("cy", ""), ("di", ""), ("ed", "")])
    _ = open_unread("ann") + open_unread("bo")
    _ = send(more_days)
    _ = open_unread("ann")
    delete_unread("di")
    hire([("ann", "depot"), ("bo", ""), ("cy", ""), ("di", ""), ("ed", ""), ("flo", "")])
    expect move("mail/ed", "mail/away")
    shown = errata(each("report", "report leave"))
    expect shown.stdout == """
      leave, version 2: Leave
      PERSON  OPENED  UNREAD          STATUS
      ann     1, 2    -               up to date
      bo      1       2 (correction)  yet to read
      cy      -       2               yet to read
      di      -       -               deleted, perhaps unread
      ed      ?       ?               couldn't be checked
      flo     -       -               needs delivery


      """
    expect shown.exit_code == 1 and shown.stderr.starts_with("errata: leave: ed: ")
    expect unread_of("flo").is_empty()
  })
}

test "the report tells a notice that doesn't apply from one that hasn't changed" with scenarios {
  after_first_version(() => {
    _ = open_unread("ann")
    _ = send("## Days [depot]\n20\n## Keys [depot]\nAsk.\n")
    expect errata("report").stdout.lines()[2..4]
      == ["ann     1       -       up to date", "bo      -       -       doesn't apply"]
  })
}

test "someone who deleted their last correction unread isn't up to date" with scenarios {
  after_first_version(() => {
    _ = open_unread("ann")
    _ = send(more_days)
    delete_unread("ann")
    expect errata("report").stdout.lines()[2] == "ann     1       -       deleted, perhaps unread"
  })
}

test "a letter that a report saw opened stays opened, deleted or marked unread" with scenarios {
  after_first_version(() => {
    remove_later = open_unread("ann")[0]
    mark_later = open_unread("bo")[0]
    expect errata("report").exit_code == 0
    remove_file(remove_later)
    expect move(mark_later, mark_later.trim_suffix("S"))
    expect send(more_days) == "leave, version 2: 2 corrected\n"
    expect read_file(mark_later.trim_suffix("S")) is not none
  })
}

test "each notice has its own letters" with scenarios {
  after_first_version(() => {
    expect send_pay_notice() == "pay, version 1: 2 delivered\n"
    _ = send(more_days)
    expect unread_of("ann").size == 2
    expect errata("deliver").stdout
      == "leave, version 2: 2 unchanged\npay, version 1: 2 unchanged\n"
  })
}

test "one broken Maildir doesn't keep the later notices from the others" with scenarios {
  after_first_version(() => {
    _ = send_pay_notice()
    hire([("ann", "depot"), ("bo", ""), ("cy", "")])
    expect move("mail/ann/cur", "mail/ann/away")
    complaint = "ann: \"mail/ann/cur\": no such file or folder\n"
    stderr = "errata: leave: {complaint}errata: pay: {complaint}"
    counts = "version 1: 1 delivered, 1 unchanged, 1 failed\n"
    expect errata("deliver")
      == CommandResult { exit_code: 1, stdout: "leave, {counts}pay, {counts}", stderr }
    expect unread_of("cy").size == 2

    shown = errata("report")
    expect (shown.exit_code, shown.stderr) == (1, stderr)
    expect shown.stdout.count("cy      -       1       yet to read\n") == 2
  })
}

test "a failure for one notice isn't hidden by a later one that succeeds" with scenarios {
  after_first_version(() => {
    history = history_of("ann")
    write_file(history, "damaged")
    _ = send_pay_notice()
    ran = errata(each("deliver", "report"))
    expect ran.exit_code == 1 and ran.stderr.lines().size == 1
    expect ran.stderr.starts_with("errata: leave: ann: {history}: ")
    expect ran.stdout.contains("pay, version 1: ") and unread_of("ann").size == 2
  })
}

test "a damaged notice doesn't hold up the later ones" with scenarios {
  after_first_version(() => {
    _ = send_pay_notice()
    write_file("hr/notices/leave.json", "")
    hire([("ann", "depot"), ("bo", ""), ("cy", "")])
    stderr = "errata: hr/notices/leave.json: must be JSON, but is empty\n"
    expect errata("deliver") == CommandResult {
      exit_code: 2,
      stdout: "pay, version 1: 1 delivered, 2 unchanged\n",
      stderr,
    }

    shown = errata("report")
    expect (shown.exit_code, shown.stderr) == (2, stderr)
    expect shown.stdout.contains("cy      -       1       yet to read\n")
  })
}

test "a backup beside a notice's file isn't delivered in its place" with scenarios {
  after_first_version(() => {
    write_file("hr/notices/leave.old.json", text_of("hr/notices/leave.json"))
    _ = send(more_days)
    ran = errata("deliver")
    expect waiting_for("bo").ends_with("## Days\n\n25\n")
    expect ran == CommandResult {
      exit_code: 2,
      stdout: "leave, version 2: 2 unchanged\n",
      stderr: "errata: hr/notices/leave.old.json: it holds the notice leave, so move it away\n",
    }
  })
}
