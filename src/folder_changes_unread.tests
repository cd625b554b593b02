// The staff list gives people other Maildirs, with or without their mail. Nobody opens or deletes
// anything, so each should always have an unread letter.
import server/scenarios
import ./main
import ./workplace { errata, list_staff, make_maildir, move, send, text_of, unread_of }

const people = ["ann", "bo"]

// A place in the list of Maildirs, which has each person's and then one that's nobody's.
type Slot = Int where 0 <= it <= 2

type Event =
  | reassign(Slot, Slot)  // only the staff list changes
  | rename(Slot)          // the Maildir gets a new name, and the staff list follows it
  | revise
  | deliver
  | report

fn assign(folders: [Text]) {
  list_staff([0, 1].map(slot => (people[slot], folders[slot][..], "")))
}

fn expect_own_letters(folders: [Text], version: Int) {
  for slot, name in people {
    [path] = unread_of(folders[slot]) else panic("{name} should have one unread message")
    message = text_of(path)
    expect message.contains("\nTo: {name}@example.com\n") and message.contains("version {version})")
  }
}

test "wherever the staff list says that someone's mail is, their letter is waiting there" (
  events: List<Event>,
) with scenarios {
  set_time_limit(120s)
  scenarios.run(main.main, autostart: false, () => {
    var folders: List<Text> = ["a", "b", "c"], version = 1
    for folder in folders { make_maildir(folder) }
    assign(folders)
    _ = send("## Days\n1\n")
    for step, event in events + [Event.deliver] {
      match event {
        :reassign(one, other) => folders.swap(one, other)
        :rename(slot) => {
          expect move("mail/{folders[slot]}", "mail/moved{step}")
          folders[slot] = "moved{step}"
        }
        :revise => {
          version += 1
          _ = send("## Days\n{version % 2}\n")
        }
        :deliver => expect errata("deliver").exit_code == 0
        :report => {
          ran = errata("report")
          expect ran.exit_code == 0 and not ran.stdout.contains("deleted")
        }
      }

      if event is :reassign(_, _) | :rename(_) { assign(folders) }
      if event is :revise | :deliver { expect_own_letters(folders, version) }
    }
  })
}
