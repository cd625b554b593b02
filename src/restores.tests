// A notice's saved file is restored from a backup, and the histories aren't.
import server/scenarios { write_file }
import ./main
import ./workplace { errata, leave, open_unread, send, start_example, text_of, write_draft }

const saved = "hr/notices/leave.json"

test "a new version is refused while people have had a later one than is saved" with scenarios {
  scenarios.run(main.main, autostart: false, () => {
    start_example()
    backup = text_of(saved)
    _ = send(leave(25))
    _ = open_unread("ann")
    write_file(saved, backup)
    write_draft("draft", leave(30))
    ran = errata("send draft")
    expect (ran.exit_code, ran.stdout) == (2, "")
    expect ran.stderr.starts_with("errata: leave: ann was sent version 2, ")
    expect text_of(saved) == backup
  })
}
