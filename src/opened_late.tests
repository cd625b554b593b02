// A laptop copies a message while it's unread, and syncs it back later, opened.
import random
import server/scenarios { write_file }
import ./main
import ./readers { Beliefs, is_correction }
import ./workplace {
  counts, delete_unread, hire, leave, open_unread, row_of, send, text_of, unread_of, waiting_for,
  with_example,
}

data Offline { path: Text, text: Text }

fn copy_unread(person: Str) -> List<Offline> {
  unread_of(person).map(path => Offline { path, text: text_of(path) })
}

fn Offline.sync_back(self) { write_file("{@path.replace("/new/", "/cur/")}:2,S", @text) }

// Ann has opened version 1, and her laptop has the correction to 25 days.
fn with_laptop(scene: fn(Offline)) {
  with_example(() => {
    _ = open_unread("ann")
    _ = send(leave(25))
    scene(copy_unread("ann")[0])
  })
}

test "a message that turns up opened, and was never corrected, brings the whole notice"
    with scenarios {
  with_laptop(anns => {
    bos = copy_unread("bo")[0]
    _ = send(leave(20, shift: "each"))
    _ = open_unread("ann") + open_unread("bo")
    anns.sync_back()
    bos.sync_back()
    if each(true, false) { expect row_of("ann") == "1, 2, 3 - needs delivery" }
    expect counts("deliver") == "1 delivered, 1 unchanged"
    expect waiting_for("ann").contains("earlier one.\n\n## Allowance\n\nYou have 20 days a year.\n")
    expect counts("deliver") == "2 unchanged" and row_of("bo") == "2, 3 - up to date"

    is_opened = each(true, false)
    if is_opened { _ = open_unread("ann") } else { delete_unread("ann") }
    expect counts("deliver") == "2 unchanged"
    expect row_of("ann")
      == "1, 2, 3 - {if is_opened { "up to date" } else { "deleted, perhaps unread" }}"
  })
}

test "she needs nothing more if a later one has corrected it" with scenarios {
  with_laptop(anns => {
    for days in [20, 30] {
      _ = send(leave(days, shift: "each"))
      _ = open_unread("ann")
    }

    anns.sync_back()
    expect counts("deliver") == "2 unchanged" and row_of("ann") == "1, 2, 3, 4 - up to date"
  })
}

test "a later correction that she hasn't opened doesn't make up for it" with scenarios {
  with_laptop(anns => {
    _ = send(leave(20, shift: "each"))
    _ = open_unread("ann")
    _ = send(leave(30, shift: "each"))
    is_deleted = each(true, false)
    if is_deleted { delete_unread("ann") }
    anns.sync_back()
    expect counts("deliver") == "1 {if is_deleted { "delivered" } else { "swapped" }}, 1 unchanged"
    expect row_of("ann") == "1, 2, 3 4 yet to read"
  })
}

// Unlike `readers.after_reading`, this lets a correction start from what its reader never knew.
fn after_reading(before: Beliefs, message: Str) -> Beliefs {
  var beliefs = if is_correction(message) { copy before } else { Beliefs() }
  lines = message.lines()
  for at, line in lines {
    title = line.strip_prefix("## ") else continue
    match title.cut_text(": ") {
      ("No longer applies to you", some(heading)) => _ = beliefs.swap_remove(heading)
      (_, some(heading)) => beliefs[heading] = lines[at + 2]
      (heading, none) => beliefs[heading] = lines[at + 2]
    }
  }

  beliefs
}

data Sent { file: Offline, leads_to: Beliefs, is_opened: Bool = false }

test "whichever messages turn up opened, she's led to the newest version, and sent no more" (
  seed: u32,
) with scenarios {
  set_time_limit(120s)
  scenarios.run(main.main, autostart: false, () => {
    hire([("ann", "")])
    var rng = random.new(seed), sent = List<Sent>()
    var newest: Beliefs = Map.of_pairs([("Days", "0")])
    for _ in 0..25 {
      heading = ["Days", "Keys", "Pets"][rng.below(3)]
      match rng.below(5) {
        0 if heading != "Days" => newest.retain((other, _) => other != heading)
        0..=3 => newest[heading] = "{rng.below(2)}"
        else => {}
      }

      _ = send(newest.map((title, text) => "## {title}\n{text}\n").join(""))
      waiting = copy_unread("ann")
      for file in waiting {
        if not sent.any(one => one.file == file) { sent.push(Sent { file, leads_to: newest }) }
      }

      // She takes each section from the latest of her opened messages that has it.
      opened = sent.filter(one => one.is_opened)
      var beliefs = Beliefs()
      for one in opened { beliefs = after_reading(beliefs, one.file.text) }
      is_in_step = opened.last()?.leads_to == beliefs
      if is_in_step and beliefs == newest {
        expect waiting.is_empty() and row_of("ann").ends_with("up to date")
      } else {
        expect waiting.size == 1 and is_correction(waiting[0].text) == is_in_step
        expect after_reading(beliefs, waiting[0].text) == newest
      }

      if rng.below(3) == 0 and not open_unread("ann").is_empty() {
        sent[sent.size - 1].is_opened = true
      }

      edit late = sent[max(sent.size - 1 - rng.below(4), 0)]
      if rng.below(3) == 0 and not unread_of("ann").has(late.file.path) {
        late.file.sync_back()
        late.is_opened = true
      }
    }
  })
}
