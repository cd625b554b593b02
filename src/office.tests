import system { FakeDisk }
import ./history { History, Letter }
import ./notice { Notice }
import ./records { Record }

with Fs, Disk, FileInfo, FileControl = FakeDisk.new()

const staff_list = "name,address,folder,groups\nann,ann@example.com,ann,\n"

fn draft(sections: Str) -> Notice {
  notice.parse("Notice: leave\nSubject: Leave\nFrom: hr@example.com\n{sections}")
}

fn office_with_notice() -> Office {
  Fs.files["hr/staff.csv"] = staff_list.bytes
  office = Office { folder: "hr" }
  expect archive.notice_names(office).is_empty()
  archive.publish(office, draft("## A\na\n## B\nb"))
  office
}

fn Office.anns_turn(self, snapshot: Snapshot) -> Record? {
  records.take_turn(self, snapshot, snapshot.people[0])
}

test "only a draft that differs from the newest version adds one" {
  office = office_with_notice()
  first = office.snapshot("leave")
  archive.publish(office, draft("## A\na\n## B\nb"))
  expect office.anns_turn(first) is not none
  archive.publish(office, draft("## B\nb\n## A\na"))
  archive.publish(office, draft("## A\na\n## B\nb"))
  third = office.snapshot("leave")
  expect third.versions.size == 3 and third.tag == first.tag
  expect archive.notice_names(office) == ["leave"]
}

test "a snapshot gets no turn after a new version or a new staff list" {
  office = office_with_notice()
  snapshot = office.snapshot("leave")
  if each(true, false) {
    archive.publish(office, draft("## A\nc"))
  } else {
    io.save("hr/staff.csv", staff_list.replace("ann,\n", "ann,depot\n"))
  }

  expect office.anns_turn(snapshot) is none
}

test "a history is kept between turns, and refused if it's ahead of its notice" {
  office = office_with_notice()
  snapshot = office.snapshot("leave")
  version = each(1, 2)
  letters: List<Letter> = [Letter { name: "x", version, groups: [], fate: :opened }]
  past = History { letters, folder: "ann" }
  var record = office.anns_turn(snapshot) else panic("nothing has changed")
  record.save(past)
  _ = take record
  if version == 1 {
    expect office.anns_turn(snapshot)?.history == past
  } else {
    expect office.anns_turn(snapshot) fails BadFile { .. }
  }
}

test "a history is refused if it counts reminders from beyond its letters" {
  office = office_with_notice()
  snapshot = office.snapshot("leave")
  var record = office.anns_turn(snapshot) else panic("nothing has changed")
  record.save(History { folder: "ann", counted_from: 1 })
  _ = take record
  expect office.anns_turn(snapshot) fails BadFile { .. }
}

test "notices that can't be listed aren't taken for none" {
  office = office_with_notice()
  Fs.list.answer_next(:failed(:denied))
  expect archive.notice_names(office) fails io.Error { reason: :denied, .. }
}

test "a damaged notice isn't overwritten" {
  office = office_with_notice()
  io.save("hr/notices/leave.json", "damaged")
  expect archive.publish(office, draft("## A\nc")) fails BadFile { .. }
  expect io.read_text("hr/notices/leave.json") == "damaged"
}

test "no version is added to a copy of another notice's file" {
  office = office_with_notice()
  io.copy_file("hr/notices/leave.json", "hr/notices/pay.json")
  expect archive.publish(office, Notice { ..draft("## A\nc"), name: "pay" }) fails BadFile { .. }
}
