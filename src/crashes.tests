// A sender is killed, another run builds on what it left unsynced, and then the power fails.
import server/scenarios { power_loss }
import ./main
import ./readers { Beliefs, Reader }
import ./workplace { errata, hire, send, unread_of, write_draft }

fn days(count: Int) -> Text { "## Days\n{count}\n" }
fn believing(count: Int) -> Beliefs { Map.of_pairs([("Days", "{count}")]) }

fn with_ann(scene: fn(edit Reader)) {
  scenarios.run(main.main, autostart: false, () => {
    var ann = Reader { name: "ann" }
    hire([("ann", "")])
    scene(edit ann)
  })
}

fn kill_a_send(sections: Str) {
  write_draft("draft", sections)
  _ = simulate(only: [:crash], () => errata("send draft"))
}

test "a power cut doesn't undo a version that another run has mailed" with scenarios {
  with_ann((edit ann) => {
    _ = send(days(10))
    kill_a_send(days(20))
    mailed = errata("deliver")
    expect mailed.exit_code == 0
    version = if mailed.stdout.starts_with("leave, version 2:") { 2 } else { 1 }
    power_loss()

    ann.open_mail()
    expect send(days(30)) == "leave, version {version + 1}: 1 corrected\n"
    ann.expect_led_to(believing(30), version + 1)
  })
}

test "a power cut doesn't undo a first delivery that another run finished" with scenarios {
  with_ann((edit ann) => {
    kill_a_send(days(10))
    _ = send(days(10))
    ann.open_mail()
    power_loss()

    expect send(days(10)) == "leave, version 1: 1 unchanged\n"
    ann.expect_led_to(believing(10), 1)
  })
}

test "a power cut doesn't make a withdrawn correction look lost" with scenarios {
  with_ann((edit ann) => {
    _ = send(days(10))
    ann.open_mail()
    _ = send(days(20))
    kill_a_send(days(10))
    _ = send(days(10))
    power_loss()

    expect send(days(10)) == "leave, version 3: 1 unchanged\n"
    expect unread_of("ann").is_empty()
  })
}
