// A sender is killed, another run builds on what it left unsynced, and then the power fails.
import server/scenarios { day, move_clock, power_loss }
import ./main
import ./readers { Beliefs, Reader, believing, is_correction, is_reminder }
import ./workplace { delete_unread, errata, hire, send, text_of, unread_of, write_draft }

fn days(count: Int) -> Text { "## Days\n{count}\n" }

fn with_ann(scene: fn(edit Reader)) {
  scenarios.run(main.main, autostart: false, () => {
    var ann = Reader { name: "ann" }
    hire([("ann", "")])
    scene(edit ann)
  })
}

fn kill_a_send(sections: Str) {
  write_draft("draft", sections)
  _ = simulate(only: [:crash], () => errata("send draft"))
}

test "a power cut doesn't undo a version that another run has mailed" with scenarios {
  with_ann((edit ann) => {
    _ = send(days(10))
    kill_a_send(days(20))
    mailed = errata("deliver")
    expect mailed.exit_code == 0
    version = if mailed.stdout.starts_with("leave, version 2:") { 2 } else { 1 }
    power_loss()

    ann.open_mail()
    expect send(days(30)) == "leave, version {version + 1}: 1 corrected\n"
    ann.expect_led_to(believing(30), version + 1)
  })
}

test "a power cut doesn't undo a first delivery that another run finished" with scenarios {
  with_ann((edit ann) => {
    kill_a_send(days(10))
    _ = send(days(10))
    ann.open_mail()
    power_loss()

    expect send(days(10)) == "leave, version 1: 1 unchanged\n"
    ann.expect_led_to(believing(10), 1)
  })
}

test "a power cut doesn't make a withdrawn correction look lost" with scenarios {
  with_ann((edit ann) => {
    _ = send(days(10))
    ann.open_mail()
    _ = send(days(20))
    kill_a_send(days(10))
    _ = send(days(10))
    power_loss()

    expect send(days(10)) == "leave, version 3: 1 unchanged\n"
    expect unread_of("ann").is_empty()
  })
}

fn reminders_waiting() -> List<Text> { unread_of("ann").filter(path => is_reminder(text_of(path))) }

test "whatever stops a remind, just the reminders that arrived are counted" with scenarios {
  set_time_limit(120s)
  with_ann((edit ann) => {
    _ = send(days(10))
    has_deleted = each(true, false)
    if has_deleted { delete_unread("ann") }
    move_clock(day * 8)
    _ = simulate(() => errata("remind"))
    had = unread_of("ann")
    var arrived = Set.of(reminders_waiting())

    // A reminder that arrived stays, and one that didn't is still due.
    expect errata("remind").exit_code == 0
    power_loss()
    if not arrived.is_empty() { expect unread_of("ann") == had }
    if has_deleted or not had.is_empty() { expect reminders_waiting().size == 1 }
    for _ in 0..4 {
      ann.expect_led_to(believing(10), 1)
      arrived.extend(reminders_waiting())
      expect errata("remind --days 0").exit_code == 0
    }

    expect arrived.size == 3 and arrived.has_all(Set.of(unread_of("ann")))
  })
}

test "a reminder that never arrived leaves nobody owed the whole notice" with scenarios {
  with_ann((edit _ann) => {
    _ = send(days(10))
    delete_unread("ann")
    _ = simulate(only: [:crash], () => errata("remind --days 0"))
    had = unread_of("ann")
    expect errata("deliver").stdout == "leave, version 1: 1 unchanged\n" and unread_of("ann") == had
  })
}

test "the count starts again even if the run that withdrew a needless letter is killed"
    with scenarios {
  with_ann((edit ann) => {
    _ = send(days(10))
    ann.open_mail()
    _ = send(days(20))
    for _ in 0..3 { _ = errata("remind --days 0") }
    kill_a_send(days(10))
    _ = send(days(10))
    _ = send(days(30))
    expect errata("remind --days 0").stdout == "leave, version 4: 1 reminded\n"
  })
}

test "whatever stops a resend, the count is kept, and they're owed a copy only if it arrived"
    with scenarios {
  set_time_limit(120s)
  with_ann((edit ann) => {
    _ = send(days(10))
    ann.open_mail()
    _ = send(days(20))
    for _ in 0..2 { _ = errata("remind --days 0") }
    ran = simulate(() => errata("resend leave ann"))
    expect unread_of("ann").size <= 1
    has_arrived = unread_of("ann").any(path => not is_correction(text_of(path)))
    if ran.exit_code == 0 { expect has_arrived }

    expect errata("deliver").exit_code == 0
    power_loss()
    expect errata("report").stdout.contains("yet to read (2 reminders)")
    outcome = if has_arrived { "swapped" } else { "withdrawn" }
    expect send(days(10)) == "leave, version 3: 1 {outcome}\n"
  })
}
