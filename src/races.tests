// Senders racing a reader, each other and failures.
import sim
import tasks
import server/scenarios { day, move_clock, power_loss, read_file, remove_file, write_file }
import ./main
import ./readers { Beliefs, Reader, believing, after_reading, is_correction, is_reminder }
import ./workplace {
  delete_unread, errata, files_in, flag_unread, hire, make_folder, move, send, text_of, unread_of,
  write_draft,
}

// More than any command makes, which each test that uses it checks.
const file_operations = 350

// Longer than a send takes. A second sender may wait for the paused one, so the pause has to end.
const longest_pause = 500ms

fn days(count: Int) -> Text { "## Days\n{count}\n## Keys [depot]\nCode {count}.\n" }

// Ann has version 2 waiting, either whole or as a correction. The files 30 and 40 are later drafts.
fn with_letter_waiting(scene: fn(edit Reader)) {
  scenarios.run(main.main, autostart: false, () => {
    var ann = Reader { name: "ann" }
    hire([("ann", ""), ("bo", "depot")])
    _ = send(days(10))
    if each(true, false) { ann.open_mail() }
    _ = send(days(20))
    for count in [30, 40] { write_draft("{count}", days(count)) }
    scene(edit ann)
  })
}

// Runs a command, and pauses it for `meanwhile` before each of its file operations in turn. If it
// has fewer, `meanwhile` runs afterward.
fn interrupt<T: Owned>(command: Str, meanwhile: concurrent fn() -> T) -> T {
  operation = each(1..=file_operations)
  (ran, result) =
    sim.pause_at_file_operation(operation, longest_pause, () => errata(command), _ => meanwhile())
  expect (ran.exit_code, ran.stderr) == (0, "")
  if operation == file_operations { expect result is none }
  result else meanwhile()
}

test "a reader can open a letter at any moment of a send" with scenarios {
  set_time_limit(120s)
  with_letter_waiting((edit ann) => {
    after_opening = interrupt("send 30", () => {
      var reading = copy ann
      reading.open_mail()
      reading
    })

    after_opening.expect_led_to(believing(30), 3)
  })
}

test "a mail program can move a letter to cur/ at any moment of a send" with scenarios {
  set_time_limit(120s)
  with_letter_waiting((edit ann) => {
    _ = interrupt("send 30", () => flag_unread("ann", ""))
    ann.expect_led_to(believing(30), 3)
  })
}

test "a reader can rename a letter's subfolder at any moment of a send" with scenarios {
  set_time_limit(120s)
  with_letter_waiting((edit ann) => {
    make_folder("mail/ann/.Later/new")
    filed = unread_of("ann")[0]
    expect move(filed, filed.replace("/new/", "/.Later/new/"))
    expect interrupt("send 30", () => move("mail/ann/.Later", "mail/ann/.Soon"))
    expect files_in("ann/.Soon/new").is_empty()
    ann.expect_led_to(believing(30), 3)
  })
}

test "a reader can be halfway through a link and unlink at any moment of a send" with scenarios {
  set_time_limit(120s)
  with_letter_waiting((edit ann) => {
    (after_opening, old_names) = interrupt("send 30", () => {
      var reading = copy ann
      unread = unread_of("ann")
      reading.open_mail()
      for path in unread {
        write_file(path, text_of(path.replace("/new/", "/cur/") + ":2,S"))
      }

      (reading, unread)
    })

    for path in old_names { remove_file(path) }
    after_opening.expect_led_to(believing(30), 3)
  })
}

test "a reader who deletes a letter at any moment isn't sent a correction to it" with scenarios {
  set_time_limit(120s)
  with_letter_waiting((edit _ann) => {
    deleted = interrupt("send 30", () => unread_of("ann").map(path => {
      text = text_of(path)
      remove_file(path)
      text
    }))

    if deleted.any(text => text.contains("(version 2)")) {
      expect unread_of("ann").map(path => text_of(path).contains("\nSubject: Leave (version 3)\n"))
        == [true]
    } else {
      expect unread_of("ann").size + deleted.size == 1
    }
  })
}

// Whichever draft was published last.
fn newest_days() -> Int {
  saved = text_of("hr/notices/leave.json")
  if saved.cut_text("Code 30.").1 is some(later) and not later.contains("Code 40.") {
    30
  } else {
    40
  }
}

test "a second sender can start at any moment of a send" with scenarios {
  set_time_limit(120s)
  with_letter_waiting((edit ann) => {
    expect interrupt("send 30", () => errata("send 40")).exit_code == 0
    ann.expect_led_to(believing(newest_days()), 4)
  })
}

test "a slow sender doesn't bring back someone's old groups" with scenarios {
  set_time_limit(120s)
  with_letter_waiting((edit ann) => {
    hire([("ann", "depot"), ("bo", "depot")])
    second = interrupt("send 30", () => {
      hire([("ann", ""), ("bo", "depot")])
      errata("deliver")
    })

    expect second.exit_code == 0
    ann.expect_led_to(believing(30), 3)
  })
}

test "a sender finishes even if the staff list is edited at any moment" with scenarios {
  set_time_limit(120s)
  with_letter_waiting((edit ann) => {
    interrupt("send 30", () => hire([("ann", ""), ("bo", "shop depot")]))
    ann.expect_led_to(believing(30), 3)
  })
}

test "two senders, a report and a reader can all run at once" with scenarios {
  set_time_limit(120s)
  with_letter_waiting((edit ann) => {
    reading_delay = each(20ms, 60ms, 150ms)
    (first, second, report, after_opening) = simulate(
      only: [],
      () => tasks.all(
        () => errata("send 30"),
        () => errata("send 40"),
        () => errata("report"),
        () => {
          var reading = copy ann
          _ = tasks.sleep(reading_delay)
          reading.open_mail()
          reading
        },
      ),
    )

    expect [first, second, report].all(ran => ran.exit_code == 0)
    after_opening.expect_led_to(believing(newest_days()), 4)
  })
}

test "after a kill, a power cut or a failing disk, sending again finishes the job" with scenarios {
  set_time_limit(120s)
  with_letter_waiting((edit ann) => {
    _ = simulate(() => errata("send 30"))
    expect unread_of("ann").size <= 1
    if each(true, false) { ann.open_mail() }
    expect errata("send 30").exit_code == 0
    power_loss()
    ann.expect_led_to(believing(30), 3)
  })
}

fn reminders_for(person: Str) -> List<Text> {
  unread_of(person).filter(path => is_reminder(text_of(path)))
}

test "a reader who opens a letter at any moment of a remind gets no reminder of it" with scenarios {
  set_time_limit(120s)
  with_letter_waiting((edit ann) => {
    after_opening = interrupt("remind --days 0", () => {
      var reading = copy ann
      reading.open_mail()
      reading
    })

    after_opening.expect_led_to(believing(20), 2)
    expect reminders_for("ann") == unread_of("ann")
  })
}

test "a reader who deletes a letter at any moment of a remind gets it whole" with scenarios {
  set_time_limit(120s)
  with_letter_waiting((edit _ann) => {
    deleted = interrupt("remind --days 0", () => unread_of("ann").map(path => {
      text = text_of(path)
      remove_file(path)
      text
    }))

    expect reminders_for("ann") == unread_of("ann")
    expect unread_of("ann").size + deleted.count(text => is_reminder(text)) == 1
    if deleted.any(text => not is_reminder(text)) {
      expect not is_correction(text_of(unread_of("ann")[0]))
    }
  })
}

test "a second remind can start at any moment, and nobody is reminded twice" with scenarios {
  set_time_limit(120s)
  with_letter_waiting((edit ann) => {
    delete_unread("bo")
    move_clock(day * 8)
    expect interrupt("remind", () => errata("remind")).exit_code == 0
    expect errata("report").stdout.count("yet to read (1 reminder)") == 2
    ann.expect_led_to(believing(20), 2)
  })
}

test "a remind that starts again reminds once, and not after an ordinary letter" with scenarios {
  set_time_limit(120s)
  with_letter_waiting((edit ann) => {
    hire([("ann", ""), ("cy", ""), ("bo", "depot")])
    interrupt("remind --days 0", () => hire([("ann", ""), ("cy", ""), ("bo", "shop depot")]))
    expect errata("report").stdout.count("yet to read (1 reminder)") == 2
    expect reminders_for("cy").is_empty()
    ann.expect_led_to(believing(20), 2)
  })
}

test "a remind, a send and a reader can all run at once" with scenarios {
  set_time_limit(120s)
  with_letter_waiting((edit ann) => {
    reading_delay = each(20ms, 60ms, 150ms)
    (reminder, sender, after_opening) = simulate(
      only: [],
      () => tasks.all(
        () => errata("remind --days 0"),
        () => errata("send 30"),
        () => {
          var reading = copy ann
          _ = tasks.sleep(reading_delay)
          reading.open_mail()
          reading
        },
      ),
    )

    expect (reminder.exit_code, sender.exit_code) == (0, 0)
    after_opening.expect_led_to(believing(30), 3)
  })
}

// Ann has one unread message, which is an ordinary whole notice, and all that she opened is kept.
fn expect_fresh_copy(ann: Reader, newest: Beliefs, version: Int) {
  for path, text in ann.kept { expect read_file(path) == text }
  expect files_in("ann/tmp").is_empty() and unread_of("ann").size == 1
  message = text_of(unread_of("ann")[0])
  expect message.contains("\nSubject: Leave (version {version})\n")
  expect after_reading(Beliefs(), message) == newest
}

test "a reader who opens a letter at any moment of a resend keeps it, and gets the copy"
    with scenarios {
  set_time_limit(120s)
  with_letter_waiting((edit ann) => {
    (old_letter, bos) = (text_of(unread_of("ann")[0]), unread_of("bo"))
    after_opening = interrupt("resend leave ann", () => {
      var reading = copy ann
      reading.open_mail()
      reading
    })

    if after_opening.kept.any((path, text) => not ann.kept.has(path) and text != old_letter) {
      after_opening.expect_led_to(believing(20), 2)
    } else {
      expect_fresh_copy(after_opening, believing(20), 2)
    }

    expect unread_of("bo") == bos
  })
}

test "a send can start at any moment of a resend, which leaves the newest version whole"
    with scenarios {
  set_time_limit(120s)
  with_letter_waiting((edit ann) => {
    expect interrupt("resend leave ann", () => errata("send 30")).exit_code == 0
    expect_fresh_copy(ann, believing(30), 3)
  })
}

test "a resend can start at any moment of a remind, or of another resend" with scenarios {
  set_time_limit(120s)
  with_letter_waiting((edit ann) => {
    move_clock(day * 8)
    command = each("remind", "resend leave ann")
    expect interrupt(command, () => errata("resend leave ann")).exit_code == 0
    expect_fresh_copy(ann, believing(20), 2)
  })
}

test "a slow resend doesn't bring back someone's old groups" with scenarios {
  set_time_limit(120s)
  with_letter_waiting((edit ann) => {
    hire([("ann", "depot"), ("bo", "depot")])
    second = interrupt("resend leave ann", () => {
      hire([("ann", ""), ("bo", "depot")])
      errata("deliver")
    })

    expect second.exit_code == 0
    expect_fresh_copy(ann, believing(20), 2)
  })
}

test "a report at any moment doesn't stop a letter that's withdrawn elsewhere being replaced"
    with scenarios {
  set_time_limit(120s)
  scenarios.run(main.main, autostart: false, () => {
    hire([("ann", ""), ("bo", "")])
    _ = send(days(10))
    anns = unread_of("ann")[0]
    expect move(anns, anns.replace("/ann/", "/bo/"))
    expect interrupt("deliver", () => errata("report")).exit_code == 0
    for name in ["ann", "bo"] { Reader { name }.expect_led_to(believing(10), 1) }
  })
}
