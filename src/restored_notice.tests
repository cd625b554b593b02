// A notice's saved file is restored from a backup, and the histories aren't.
import server/scenarios { remove_file, write_file }
import ./workplace {
  errata, hire, history_of, leave, open_unread, send, text_of, unread_of, waiting_for, with_example,
  write_draft,
}

const saved = "hr/notices/leave.json"

test "a new version is refused while people have had a later one than is saved" with scenarios {
  with_example(() => {
    backup = text_of(saved)
    _ = send(leave(25))
    _ = open_unread("ann")
    write_file(saved, backup)
    write_draft("draft", leave(30))
    ran = errata("send draft")
    expect (ran.exit_code, ran.stdout) == (2, "")
    expect ran.stderr.starts_with("errata: leave: ann was sent version 2, ")
    expect text_of(saved) == backup
  })
}

const people = ["ann", "bo"]

type Who = Int where 0 <= it <= 1

type Event =
  | revise
  | restore(pick: u8)    // any copy of the file that has had only its present versions
  | toggle_listing(Who)  // they're taken off the staff list, or put back
  | open(Who)
  | forget(Who)  // their history is moved away, as README.md says

test "whatever is restored, a send reaches everyone, or is refused for someone who's ahead" (
  events: List<Event>,
) with scenarios {
  set_time_limit(120s)
  with_example(() => {
    var copies: List<Text> = [text_of(saved)], version = 1
    var is_listed = [true, true], latest_sent = [1, 1]
    for step, event in events + [Event.revise] {
      match event {
        :restore(pick) => {
          version = 1 + Int(pick) % copies.size
          write_file(saved, copies[version - 1])
        }
        :toggle_listing(who) => {
          is_listed[who] = not is_listed[who]
          hire([0, 1].filter(one => is_listed[one]).map(one => (people[one], "depot")))
        }
        :open(who) => _ = open_unread(people[who])
        :forget(who) => if latest_sent[who] > 0 {
          remove_file(history_of(people[who]))
          latest_sent[who] = 0
        }
        :revise => {
          had = people.map(name => unread_of(name))
          write_draft("draft", leave(100 + step))
          ran = errata("send draft")
          ahead = [0, 1].filter(who => latest_sent[who] > version)
          if not ahead.is_empty() {
            expect (ran.exit_code, ran.stdout, text_of(saved)) == (2, "", copies[version - 1])
            expect ahead.any(who => ran.stderr.contains("leave: {people[who]} was sent"))
            expect people.map(name => unread_of(name)) == had
            continue
          }

          expect ran.exit_code == 0
          copies.truncate(version)
          copies.push(text_of(saved))
          version += 1
          for who in [0, 1].filter(one => is_listed[one]) {
            expect waiting_for(people[who]).contains("You have {100 + step} days")
            latest_sent[who] = version
          }
        }
      }
    }
  })
}

test "the refusal needs a new version, and a readable history of this very notice" with scenarios {
  with_example(() => {
    backup = text_of(saved)
    _ = send(leave(25))
    write_file(saved, backup)
    write_file("hr/people/notes.txt", "This isn't a person.")
    write_file(history_of("ann"), "damaged")
    write_draft("draft", leave(30))
    expect errata("send draft").stderr.starts_with("errata: leave: bo was sent version 2, ")

    var printed = "leave, version 1: 2 failed\n"
    match each("same draft", "damaged", "another notice") {
      "same draft" => write_draft("draft", leave(20))
      "damaged" => {
        write_file(history_of("bo"), "damaged")
        printed = "leave, version 2: 2 failed\n"
      }
      else => {
        remove_file(saved)
        printed = "leave, version 1: 2 delivered\n"
      }
    }

    expect errata("send draft").stdout == printed
  })
}
