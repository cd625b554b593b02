// A letter goes missing because the staff list is wrong for a while, or because mail or the office
// is moved or restored. Nobody deletes a message unless a test says so.
import io
import random
import tasks
import server/scenarios { main_host, power_loss, remove_file, write_file }
import ./main
import ./workplace {
  copy_folder, copy_maildir, counts, delete_unread, errata, hire, leave, list_staff, make_maildir,
  move, open_unread, relocate, row_of, send, text_of, unread_of, waiting_for, with_example,
}

// The staff list has these rows while `meanwhile` runs, and is then put back.
fn with_list(wrong: [(Str, Str, Str)], meanwhile: fn()) {
  right = text_of("hr/staff.csv")
  list_staff(wrong)
  meanwhile()
  write_file("hr/staff.csv", right)
}

const swapped = [("ann", "bo", "depot"), ("bo", "ann", "")]
const mistyped = [("anne", "ann", "depot drivers"), ("bo", "bo", "")]

fn remove_folder(path: Str) {
  inside = Path.inside(".", path) else panic("a test's paths are relative")
  main_host().run_function(() => io.remove_tree(inside))
}

fn replace_folder(path: Str, by: Str) {
  remove_folder(path)
  copy_folder(by, path)
}

fn back_up(folder: Str) { replace_folder("backups/{folder}", by: folder) }
fn restore(folder: Str) { replace_folder(folder, by: "backups/{folder}") }

// Whether or not a report comes first, `deliver` leaves Ann her own whole notice, and no other.
fn expect_whole(outcomes: Str, days: Int, folder: Str = "ann") {
  if each(true, false) { expect row_of("ann").ends_with("needs delivery") }
  expect counts("deliver") == outcomes
  expect waiting_for(folder).contains("## Allowance\n\nYou have {days} days a year.\n\n## Cover\n")
  expect text_of(unread_of(folder)[0]).contains("\nTo: ann@")
  expect row_of("ann").ends_with("yet to read") and counts("deliver") == "2 unchanged"
}

test "she gets the notice back after her name was mistyped" with scenarios {
  with_example(() => {
    if each(true, false) { _ = open_unread("ann") }
    _ = send(leave(25))
    with_list(mistyped, () => { expect counts("deliver") == "1 swapped, 1 unchanged" })
    if each(true, false) {
      expect_whole("1 swapped, 1 unchanged", 25)
    } else {
      _ = open_unread("ann")
      expect_whole("1 delivered, 1 unchanged", 25)
    }
  })
}

test "both get it back after a deliver with their folders swapped is stopped" with scenarios {
  set_time_limit(120s)
  with_example(() => {
    with_list(swapped, () => { _ = simulate(() => errata("deliver")) })
    if each(true, false) { expect not errata("report").stdout.contains("deleted") }
    expect errata("deliver").exit_code == 0
    expect waiting_for("ann").contains("Cover") and not waiting_for("bo").contains("Cover")
  })
}

test "she gets it back after a resend to Bo in her folder, while her row was missing"
    with scenarios {
  with_example(() => {
    with_list([("bo", "ann", "")], () => { _ = counts("resend leave bo") })
    expect_whole("2 swapped", 20)
  })
}

test "she gets the newest version after the mail is restored" with scenarios {
  with_example(() => {
    back_up("mail")
    _ = send(leave(25))
    restore("mail")
    expect_whole("2 swapped", 25)
  })
}

test "she keeps an unread message after the office is restored" with scenarios {
  with_example(() => {
    back_up("hr")
    expect counts("remind --days 0") == "2 reminded"
    restore("hr")
    expect_whole("2 swapped", 20)
  })
}

test "she keeps one when her mail follows her to a folder that was delivered to" with scenarios {
  with_example(() => {
    make_maildir("ann2")
    relocate("ann", "ann2")
    expect counts("deliver") == "1 delivered, 1 unchanged"
    remove_folder("mail/ann2")
    expect move("mail/ann", "mail/ann2")
    expect_whole("1 swapped, 1 unchanged", 20, folder: "ann2")
  })
}

test "a message that was taken for deleted is replaced once an older one turns up" with scenarios {
  with_example(() => {
    back_up("mail/ann")
    _ = send(leave(25))
    delete_unread("ann")
    delete_unread("bo")
    expect row_of("ann") == "- - deleted, perhaps unread"
    restore("mail/ann")
    expect_whole("1 swapped, 1 unchanged", 25)
    expect row_of("bo") == "- - deleted, perhaps unread"
  })
}

test "a message that's moved to Bo's Maildir, and withdrawn there, is sent again" with scenarios {
  with_example(() => {
    path = unread_of("ann")[0]
    expect move(path, path.replace("/ann/", "/bo/"))
    expect counts("deliver") == "1 delivered, 1 withdrawn" and row_of("ann") == "- 1 yet to read"
  })
}

test "one that she deletes still counts as deleted after a copy of it was withdrawn"
    with scenarios {
  with_example(() => {
    copy_maildir("ann", "bo/.Ann")
    if each(true, false) {
      expect counts("deliver") == "1 withdrawn, 1 unchanged"
    } else {
      expect counts("resend leave bo") == "resent to bo" and row_of("ann") == "- 1 yet to read"
    }

    delete_unread("ann")
    expect counts("deliver") == "2 unchanged" and row_of("ann") == "- - deleted, perhaps unread"
  })
}

test "so does one that a run saw opened while her name was mistyped" with scenarios {
  with_example(() => {
    opened = open_unread("ann")[0]
    with_list(mistyped, () => { _ = counts("deliver") })
    remove_file(opened)
    expect counts("deliver") == "1 withdrawn, 1 unchanged"
    expect row_of("ann") == "- - deleted, perhaps unread"
  })
}

test "so does an earlier one, if her latest is withdrawn along with a stray" with scenarios {
  with_example(() => {
    delete_unread("ann")
    _ = send(leave(25))
    copy_maildir("bo", "ann/.Bo")
    expect send(leave(20)) == "leave, version 3: 1 swapped, 1 withdrawn\n"
    expect row_of("ann") == "- - deleted, perhaps unread"
  })
}

test "whatever stops a run that withdraws hers and sends nothing, she gets it back" with scenarios {
  set_time_limit(120s)
  scenarios.run(main.main, autostart: false, () => {
    hire([("ann", "depot")])
    _ = send("## Days [depot]\n0\n")
    with_list([("cy", "ann", "")], () => { _ = simulate(() => errata("deliver")) })
    power_loss()
    expect errata("deliver").exit_code == 0 and waiting_for("ann") == "## Days\n\n0\n"
  })
}

test "runs that overlap after a mishap leave each person one message" with scenarios {
  set_time_limit(120s)
  with_example(() => {
    if each(true, false) {
      with_list(mistyped, () => { _ = counts("deliver") })
    } else {
      path = unread_of("ann")[0]
      expect move(path, path.replace("/ann/", "/bo/"))
    }

    (first, second, report) = simulate(
      only: [],
      () => tasks.all(() => errata("deliver"), () => errata("deliver"), () => errata("report")),
    )

    expect [first, second, report].all(ran => ran.exit_code == 0)
    expect waiting_for("ann").contains("Cover") and not waiting_for("bo").contains("Cover")
    expect counts("deliver") == "2 unchanged"
  })
}

// A wrong staff list. The notice is for the group `staff`, so a row without it is sent nothing.
table Slip  | rows: [(Str, Str, Str)] {
  typo      | [("anne", "ann", "staff"), ("bo", "bo", "staff")]
  stranger  | [("cy", "ann", "")]
  swap      | [("ann", "bo", "staff"), ("bo", "ann", "staff")]
  only_bo   | [("bo", "ann", "staff")]
  ungrouped | [("bo", "ann", "")]
}

table Errand | words: Str {
  deliver    | "deliver"
  remind     | "remind --days 0"
  resend     | "resend leave bo"
  report     | "report"
}

type Event =
  | run(Errand)
  | run_with(Slip, Errand)
  | carry  // Ann's unread messages are moved to Bo's inbox
  | revise
  | back_up
  | restore_mail
  | restore_office

// Nobody has opened or deleted anything, so each should have their own message for this version.
fn expect_both_waiting(days: Int) {
  for name in ["ann", "bo"] {
    expect waiting_for(name).ends_with("## Days\n\n{days}\n")
    expect text_of(unread_of(name)[0]).contains("\nTo: {name}@")
  }
}

fn play(events: [Event]) {
  scenarios.run(main.main, autostart: false, () => {
    hire([("ann", "staff"), ("bo", "staff")])
    var days = 0, backed_up_days = 0
    for step, event in [Event.revise, :back_up] + events + [Event.run(:deliver)] {
      match event {
        :run(errand) => expect errata(errand.words).exit_code == 0
        :run_with(slip, errand) => with_list(slip.rows, () => { _ = errata(errand.words) })
        :carry => for path in unread_of("ann") { expect move(path, path.replace("/ann/", "/bo/")) }
        :revise => {
          days = step
          _ = send("## Days [staff]\n{days}\n")
        }
        :back_up => {
          _ = counts("deliver")
          for folder in ["hr", "mail"] { back_up(folder) }
          backed_up_days = days
        }
        :restore_mail => restore("mail")
        :restore_office => {
          _ = counts("deliver")
          restore("hr")
          days = backed_up_days
          _ = counts("deliver")
        }
      }

      if event is :run(:deliver | :remind) | :revise | :back_up | :restore_office {
        expect_both_waiting(days)
      }
    }

    expect errata("report").stdout.count("yet to read") == 2
  })
}

test "after any mishaps, one delivery leaves each person their unread message" (events: List<Event>)
    with scenarios {
  set_time_limit(120s)
  play(events)
}

test "the same holds through a long run of mishaps" (seed: u32) with scenarios {
  set_time_limit(120s)
  var rng = random.new(seed), events = List<Event>()
  for _ in 0..40 {
    errand = Errand.all[rng.below(Errand.all.size)]
    events.push(match rng.below(12) {
      0..=2 => :run(errand)
      3..=6 => :run_with(Slip.all[rng.below(Slip.all.size)], errand)
      other => [Event.carry, :revise, :back_up, :restore_mail, :restore_office][other - 7]
    })
  }

  play(events)
}
