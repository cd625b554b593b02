// Offices that earlier releases kept. Each test names the feature that its release came before.
import server/scenarios { CommandResult, day, move_clock, write_file }
import ./main
import ./workplace {
  errata, hire, history_of, list_staff, make_folder, make_maildir, move, open_unread, row_of,
  text_of, unread_of, with_bo, with_example,
}

const tag = "86ecc1adc00ee4c6"

fn saved_version(days: Int) -> Text {
  headers =
    `"name":"leave","subject":"Annual leave","sender_name":"","sender_address":"hr@example.com"`
  sections = `"Days":{"groups":[],"text":"N days."},"Pay":{"groups":["managers"],"text":"A bonus."}`
  "\{{headers},\"sections\":\{{sections.replace("N", "{days}")}}}"
}

fn save_history(person: Str, letters: [Text], counted_from: Int? = none) {
  later_fields = if counted_from is some(at) { ",\"strays\":[],\"counted_from\":{at}" } else { "" }
  saved = "\{\"letters\":[{letters.join(",")}],\"folder\":\"{person}\"{later_fields}}"
  write_file("hr/people/{person}/leave.{tag}.json", saved)
}

fn name(second: Int, unique: Str) -> Text { "{second}.{tag}_{unique.repeat(16)}.errata" }
fn letter(file: Str, fields: Str) -> Text { "\{\"name\":\"{file}\",{fields}}" }

// Ann is up to date, Bo has yet to read his, Cy deleted hers, Di has a flagged correction, and Ed
// is new.
fn write_old_office() {
  hire([("ann", "managers"), ("bo", ""), ("cy", ""), ("di", ""), ("ed", "")])
  versions = "[{saved_version(20)},{saved_version(25)}]"
  write_file("hr/notices/leave.json", "\{\"tag\":\"{tag}\",\"versions\":{versions}}")

  sent = 1_790_000_000
  (anns, bos, cys) = (name(sent, "a"), name(sent, "b"), name(sent, "c"))
  (opened, correction) = (name(sent - 86_400, "d"), name(sent, "e"))
  save_history("ann", [letter(anns, `"version":2,"groups":["managers"],"fate":"opened"`)])
  save_history("bo", [letter(bos, `"version":2,"groups":[],"fate":"unread"`)])
  save_history("cy", [letter(cys, `"version":2,"groups":[],"fate":"deleted"`)])
  save_history("di", [
    letter(opened, `"version":1,"groups":[],"fate":"opened"`),
    letter(correction, "\"version\":2,\"groups\":[],\"corrects\":\"{opened}\",\"fate\":\"unread\""),
  ])

  files = ["ann/cur/{anns}:2,S", "bo/new/{bos}", "di/cur/{opened}:2,S", "di/cur/{correction}:2,F"]
  for file in files { write_file("mail/{file}", "letter\n") }
  move_clock(Moment.from_seconds(sent) + day * 100 - Clock.now())
}

fn expect_output(command: Str, stdout: Str) { expect errata(command) == CommandResult { stdout } }

test "messages from before reminders have their age, and are chased three times" with scenarios {
  scenarios.run(main.main, autostart: false, () => {
    write_old_office()
    expect_output("remind leave", "leave, version 2: 1 delivered, 3 reminded, 1 unchanged\n")
    expect_output("remind", "leave, version 2: 5 unchanged\n")
    expect_output("remind leave --days 0", "leave, version 2: 4 reminded, 1 unchanged\n")

    write_file(
      "leave.txt",
      "Notice: leave\nSubject: Annual leave\nFrom: hr@example.com\n\n"
        + "## Days\n25 days.\n\n## Pay [managers]\nA larger bonus.\n",
    )
    expect_output("send leave.txt", "leave, version 3: 3 swapped, 2 corrected\n")
    expect_output("remind --days 0", "leave, version 3: 5 reminded\n")
    expect_output(
      "remind leave --days 0",
      """
        leave, version 3: 2 reminded, 3 unchanged
        ask in person: bo
        ask in person: cy
        ask in person: di

        """,
    )

    expect_output(
      "report leave",
      """
        leave, version 3: Annual leave
        PERSON  OPENED  UNREAD          STATUS
        ann     2       3 (correction)  yet to read (2 reminders)
        bo      -       3               yet to read (3 reminders)
        cy      -       3               yet to read (3 reminders)
        di      1       3 (correction)  yet to read (3 reminders)
        ed      -       3               yet to read (3 reminders)


        """,
    )

    refused = errata("remind leave --days 366")
    expect (refused.exit_code, refused.stdout) == (2, "")
  })
}

const staff = [("ann", "staff managers"), ("bo", "staff"), ("cy", "staff"), ("dora", "")]

// Ann has opened the notice and a correction, Bo deleted his third reminder, Cy is up to date, and
// nothing applies to Dora.
fn write_reminded_office() {
  hire(staff)
  versions =
    "[{saved_version(20)},{saved_version(25)}]".replace(`"groups":[]`, `"groups":["staff"]`)
  write_file("hr/notices/leave.json", "\{\"tag\":\"{tag}\",\"versions\":{versions}}")

  sent = 1_790_000_000
  (opened, correction, cys) = (name(sent, "a"), name(sent, "b"), name(sent, "c"))
  anns = `"groups":["staff","managers"],"fate":"opened"`
  save_history(
    "ann",
    [
      letter(opened, "\"version\":1,{anns}"),
      letter(correction, "\"version\":2,{anns},\"corrects\":\"{opened}\""),
    ],
    counted_from: 2,
  )

  (first, second) = (`"version":1,"groups":["staff"]`, `"version":2,"groups":["staff"]`)
  (withdrawn, reminder) = (`"fate":"withdrawn"`, `"reminder":"of_unread"`)
  save_history(
    "bo",
    [
      letter(name(sent, "1"), "{first},{withdrawn}"),
      letter(name(sent, "2"), "{second},{withdrawn}"),
      letter(name(sent, "3"), "{second},{withdrawn},{reminder}"),
      letter(name(sent, "4"), "{second},{withdrawn},{reminder}"),
      letter(name(sent, "5"), "{second},\"fate\":\"deleted\",{reminder}"),
    ],
    counted_from: 0,
  )

  save_history(
    "cy",
    [letter(name(sent, "d"), "{first},{withdrawn}"), letter(cys, "{second},\"fate\":\"opened\"")],
    counted_from: 2,
  )

  for file in ["ann/cur/{opened}", "ann/cur/{correction}", "cy/cur/{cys}"] {
    write_file("mail/{file}:2,S", "letter\n")
  }

  move_clock(Moment.from_seconds(sent) + day * 100 - Clock.now())
}

test "people with histories from before resend get fresh copies" with scenarios {
  scenarios.run(main.main, autostart: false, () => {
    write_reminded_office()
    expect_output("resend leave bo", "leave, version 2: resent to bo\n")
    expect_output("remind leave --days 0", "leave, version 2: 4 unchanged\nask in person: bo\n")
    expect_output("resend leave ann", "leave, version 2: resent to ann\n")
    expect_output("remind leave", "leave, version 2: 4 unchanged\n")
    expect_output(
      "report leave",
      """
        leave, version 2: Annual leave
        PERSON  OPENED  UNREAD  STATUS
        ann     1, 2    2       yet to read
        bo      -       2       yet to read (3 reminders)
        cy      2       -       up to date
        dora    -       -       doesn't apply


        """,
    )

    write_file(
      "leave.txt",
      "Notice: leave\nSubject: Annual leave and pay\nFrom: hr@example.com\n\n"
        + "## Days [staff]\n25 days.\n\n## Pay [managers]\nA bonus.\n",
    )
    expect_output("send leave.txt", "leave, version 3: 2 swapped, 2 unchanged\n")

    refused = errata("resend leave dora")
    expect (refused.exit_code, refused.stdout) == (2, "") and refused.stderr.contains("dora")
    list_staff(
      staff.map(((person, groups)) => (person, person, groups)) + [("emil", "emil", "staff")]
    )
    failed = errata("resend leave emil")
    expect (failed.exit_code, failed.stdout) == (1, "") and failed.stderr.contains("emil")
  })
}

test "a history from before `Letter.absence` is checked against a new folder too" with scenarios {
  with_bo("## Days\n20\n", () => {
    make_maildir("elsewhere")
    opened = open_unread("bo")[0]
    expect row_of("bo") == "1 - up to date"
    sent = letter(
      opened.trim_prefix("mail/bo/cur/").trim_suffix(":2,S"),
      `"version":1,"groups":[],"fate":"opened"`,
    )
    write_file(history_of("bo"), "\{\"letters\":[{sent}],\"folder\":\"old\"}")
    (to, row) = each(
      (opened.replace("/bo/", "/elsewhere/"), "- - needs delivery"),
      (opened.trim_suffix("S"), "1 - up to date"),
    )
    expect move(opened, to)
    expect row_of("bo") == row
  })
}

test "a note from before opened/ counts in the Maildir of the history that has it" with scenarios {
  with_example(() => {
    anns = unread_of("ann")[0].trim_prefix("mail/ann/new/")
    make_folder("hr/strays/{anns}")
    (strays, folder, row) = each(
      ("\"{anns}\"", "bo", "- 1 yet to read"),
      ("\"{anns}\"", "ann", "1 - up to date"),
      ("", "bo", "1 - up to date"),  // No history says where, so it may have been hers.
    )
    saved = text_of(history_of("bo")).cut_text(`"folder"`).0
    write_file(history_of("bo"), "{saved}\"folder\":\"{folder}\",\"strays\":[{strays}]}")
    for _ in 0..2 { expect row_of("ann") == row }
  })
}
