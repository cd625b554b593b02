// Offices that are written out by hand, so that what's on the disk keeps its meaning. In most of
// them, just one of the office's records has the answer.
import server/scenarios { read_file, write_file }
import ./main
import ./workplace {
  counts, errata, hire, list_staff, make_folder, row_of, text_of, unread_of, write_draft,
}

const tag = "38000afc76a937d7"
const anns = "1790000000.{tag}_aaaaaaaaaaaaaaaa.errata"
const bos = "1790000000.{tag}_bbbbbbbbbbbbbbbb.errata"
const later = "1790000000.{tag}_cccccccccccccccc.errata"

const notice_file = "hr/notices/leave.json"

// The SHA-256 of "ann".
const anns_folder_hash = "49915e0d7d4b402e3017d010bc1c0e83cac6c797d6c16e66340fe3268693a6a1"

fn letter(name: Str, fate: Str, version: Int = 1) -> Text {
  "\{\"name\":\"{name}\",\"version\":{version},\"groups\":[],\"fate\":\"{fate}\",\"is_resent\":false}"
}

fn save_history(person: Str, letters: [Text], strays: Str = "") {
  write_file(
    "hr/people/{person}/leave.{tag}.json",
    "\{\"letters\":[{letters.join(",")}],\"folder\":\"{person}\",\"strays\":[{strays}],\"counted_from\":0}",
  )
}

// Both histories have version 1 as unread. Bo's is in his inbox, and the scene places Ann's.
fn with_office(scene: fn()) {
  scenarios.run(main.main, autostart: false, () => {
    hire([("ann", ""), ("bo", "")])
    version = `{"name":"leave","subject":"Leave","sender_address":"hr@example.com",`
      + `"sections":{"Days":{"groups":[],"text":"20"}}}`
    write_file(notice_file, "\{\"tag\":\"{tag}\",\"versions\":[{version}]}")
    save_history("ann", [letter(anns, "unread")])
    save_history("bo", [letter(bos, "unread")])
    write_file("mail/bo/new/{bos}", "letter\n")
    scene()
  })
}

test "a message that was moved to Bo's inbox is withdrawn there, and sent again" with scenarios {
  with_office(() => {
    write_file("mail/bo/new/{anns}", "letter\n")
    expect counts("deliver") == "1 delivered, 1 withdrawn"
    expect unread_of("ann").size == 1 and unread_of("bo") == ["mail/bo/new/{bos}"]
  })
}

test "withdrawn/ says that a missing message wasn't deleted" with scenarios {
  with_office(() => {
    is_noted = each(true, false)
    if is_noted { make_folder("hr/withdrawn/{tag}/{anns}") }
    expect row_of("ann")
      == if is_noted { "- - needs delivery" } else { "- - deleted, perhaps unread" }
    expect row_of("bo") == "- 1 yet to read"
  })
}

test "opened/ or the old strays/ says that an unread message was opened" with scenarios {
  with_office(() => {
    write_file("mail/ann/cur/{anns}:2,", "letter\n")
    (notes, row) = each(
      ("opened/{anns_folder_hash}", "1 - up to date"),
      ("strays", "1 - up to date"),
      ("opened/{"0".repeat(64)}", "- 1 yet to read"),
    )
    make_folder("hr/{notes}/{anns}")
    expect row_of("ann") == row and row_of("bo") == "- 1 yet to read"
  })
}

test "Bo's unread copy of Ann's message is kept if either history has it as opened" with scenarios {
  with_office(() => {
    write_file("mail/bo/new/{anns}", "letter\n")
    if each(true, false) {
      write_file("mail/ann/cur/{anns}:2,S", "letter\n")
      save_history("ann", [letter(anns, "opened")])
    } else {
      write_file("mail/ann/new/{anns}", "letter\n")
      save_history("bo", [letter(bos, "unread")], strays: "\"{anns}\"")
    }

    expect counts("deliver") == "2 unchanged" and unread_of("bo").size == 2
  })
}

test "a history is ahead by any later message that left tmp/, even a withdrawn one" with scenarios {
  with_office(() => {
    write_file("mail/ann/cur/{anns}:2,S", "letter\n")
    fate = each("withdrawn", "sending", "moving", "unread", "opened", "deleted", "lost", "unsent")
    save_history("ann", [letter(anns, "opened"), letter(later, fate, version: 2)])
    saved = text_of(notice_file)
    write_draft("draft", "## Days\n30\n")
    ran = errata("send draft")
    if fate == "unsent" {
      expect (ran.exit_code, ran.stdout) == (0, "leave, version 2: 1 swapped, 1 corrected\n")
    } else {
      expect (ran.exit_code, ran.stdout, text_of(notice_file)) == (2, "", saved)
      expect ran.stderr.starts_with("errata: leave: ann was sent version 2, ")
    }
  })
}

test "a newcomer to Ann's folder fails while her history is damaged" with scenarios {
  with_office(() => {
    write_file("mail/ann/new/{anns}", "letter\n")
    write_file("hr/people/ann/leave.{tag}.json", "damaged\n")
    list_staff([("cy", "ann", ""), ("bo", "bo", "")])
    ran = errata("deliver")
    expect (ran.exit_code, ran.stdout) == (1, "leave, version 1: 1 unchanged, 1 failed\n")
    expect ran.stderr.starts_with("errata: leave: cy: hr/people/ann/")
    expect read_file("mail/ann/new/{anns}") is not none
  })
}
