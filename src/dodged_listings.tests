// A reader whose renames come at the worst moments: just before a folder is listed, or just after.
import file_details
import io
import system { At, FakeDisk, FileTime }
import tasks
import ./archive
import ./maildir { Maildir }
import ./notice
import ./office { Office }
import ./report
import ./sender { Summary }

with Fs, Disk, FileInfo, FileControl = FakeDisk.new()

const shelves = ["cur", ".Later/cur"]

port Stamps {
  tick_ms() -> Int
}

data Tick { ms: Int }

Tick is Stamps {
  fn tick_ms(self) -> Int { @ms }
}

// The clock that stamps her folders is as coarse as a sender allows for, since this disk takes
// longer than Linux's tick to list them. Some disks keep only whole seconds.
with Stamps = Tick { ms: each(50, 1000) }

// More than a sender's patience.
const endless = 1_000

port Dodges {
  wins_race() -> Bool
  dodges_listing() -> Bool
}

// The reader wins this many races, and then dodges this many listings.
shared type Stamina { races: Int = 0, listings: Int = 0 }

Stamina is Dodges {
  fn wins_race(edit self) -> Bool {
    if @races == 0 { return false }
    @races -= 1
    true
  }

  fn dodges_listing(edit self) -> Bool {
    if @races > 0 or @listings == 0 { return false }
    @listings -= 1
    true
  }
}

// A disk on which Ann dodges a listing by moving her letter to the other shelf, and wins a race by
// flagging or unflagging it.
data Dodger {}

Dodger is Fs {
  forward begin, read, write, list_with_stat, stat_path, prefetch, mkdir, mkdir_above
  forward rename, remove

  fn list(self, at: At) -> Fs.list {
    if not is_shelf_in_use(at) { return Fs.list(at) }
    if Dodges.dodges_listing() { change_shelf() }
    listed = Fs.list(at)
    if Dodges.wins_race() { toggle_flag() }
    listed
  }
}

fn is_shelf_in_use(at: At) -> Bool { at is :below(_, names) and names == shelf_in_use().bytes }

fn shelf_in_use() -> Text {
  names = io.list_names("mail/ann/cur") catch e { panic("{e}") }
  if names.is_empty() { shelves[1] } else { shelves[0] }
}

fn stamp_now() -> FileTime {
  tick_ms = Stamps.tick_ms()
  FileTime.of(Moment.from_ms(Clock.now().ms() / tick_ms * tick_ms))
}

fn move_all(from: Str, to: Str, renamed: fn(Str) -> Text) {
  {
    top = io.Folder.open_to_edit("mail/ann")
    for name in top.list_names(from) {
      top.rename("{from}/{name}", "{to}/{renamed(name)}", durable: false)
    }

    stamp = stamp_now()
    for folder in [from, to] { file_details.set_metadata(top, folder, modified: stamp) }
  } catch e {
    panic("{e}")
  }
}

fn change_shelf() {
  from = shelf_in_use()
  move_all(from, if from == shelves[0] { shelves[1] } else { shelves[0] }, name => name)
}

fn toggle_flag() {
  shelf = shelf_in_use()
  move_all(shelf, shelf, name => if name.ends_with("F") {
    name.trim_suffix("F")
  } else {
    "{name}F"
  })
}

fn desk() -> Office { Office { folder: "hr" } }

fn publish(days: Int) {
  archive.publish(
    desk(),
    notice.parse("Notice: leave\nSubject: Leave\nFrom: hr@example.com\n## Days\n{days}"),
  )
}

fn deliver() -> Summary {
  sender.deliver(desk(), io.Folder.open_to_edit("mail"), "leave")
}

fn anns_row() -> Text {
  report.make(desk(), io.Folder.open_to_edit("mail"), "leave").text.lines()[2]
}

// Ann has opened version 1, and has the correction to version 2 in cur/, unread.
fn leave_correction_unread() {
  Fs.files["hr/staff.csv"] = "name,address,folder,groups\nann,ann@example.com,ann,\n".bytes
  top = io.Folder.open_or_create("mail/ann")
  for folder in ["tmp", "new", "cur", ".Later/cur", ".Trash/cur"] { top.make_folders(folder) }

  publish(10)
  _ = deliver()
  move_all("new", ".Trash/cur", name => "{name}:2,S")
  publish(20)
  _ = deliver()
  move_all("new", "cur", name => "{name}:2,")
}

fn unread_subjects() -> List<Text> {
  var subjects = List<Text>()
  for path, contents in Fs.files {
    if not path.starts_with("mail/") or path.ends_with("S") { continue }
    subjects.append(contents.utf8_lossy()
      .lines()
      .filter_map(line => { "{try line.strip_prefix("Subject: ")}" }))
  }

  subjects
}

test "a letter that dodges listings is found, even if its folders keep their stamps" {
  leave_correction_unread()
  maildir = Maildir.open(io.Folder.open_to_edit("mail"), "ann")
  tag = desk().snapshot("leave").tag
  letter = io.list_names("mail/ann/cur")[0].trim_suffix(":2,")

  // If the dodges fall in the same tick as this move, they leave the same stamps.
  _ = tasks.sleep(1ms * each(0, 10, 20, 30, 40))
  change_shelf()
  with Dodges = Stamina { listings: each(0..=9) }, Fs = Dodger {} {
    expect maildir.find(tag, [letter]).any(found => found.letter == letter)
  }
}

test "a letter that dodges a report's listings isn't taken for deleted" {
  leave_correction_unread()
  with Dodges = Stamina { listings: each(0..=9) }, Fs = Dodger {} {
    expect anns_row() == "ann     1       2 (correction)  yet to read"
  }
}

test "an opened letter that dodges a new folder's listings isn't taken for left behind" {
  leave_correction_unread()
  move_all("cur", "cur", name => "{name}S")
  expect anns_row() == "ann     1, 2    -       up to date"
  history: Path = "hr/people/ann/{io.list_names("hr/people/ann")[0]}"
  io.save(history, io.read_text(history).replace(`"folder":"ann"`, `"folder":"old"`))
  with Dodges = Stamina { listings: each(0..=9) }, Fs = Dodger {} {
    expect anns_row() == "ann     1, 2    -       up to date"
  }
}

test "a letter that dodges listings after it wins a race isn't taken for lost" {
  leave_correction_unread()
  publish(30)
  with Dodges = Stamina { races: each(1, 2), listings: each(0..=9) }, Fs = Dodger {} {
    expect deliver().outcomes.get("ann") == :corrected
  }

  expect unread_subjects() == ["Correction: Leave (version 3)"]
}

test "a sender that can't catch a stale letter says so, and the next one finishes" {
  leave_correction_unread()
  publish(30)
  (races, listings) = each((endless, 0), (0, endless))
  summary = with Dodges = Stamina { races, listings }, Fs = Dodger {} { deliver() }
  expect summary.outcomes.is_empty() and summary.failures.keys() == ["ann"]
  expect unread_subjects() == ["Correction: Leave (version 2)"]

  expect deliver().outcomes.get("ann") == :corrected
  expect unread_subjects() == ["Correction: Leave (version 3)"]
}

port Renames {
  is_due() -> Bool
}

// Each bit says whether Ann renames her subfolder at the next chance.
shared type Whims { bits: u64 }

Whims is Renames {
  fn is_due(edit self) -> Bool {
    is_set = @bits % 2 == 1
    @bits /= 2
    is_set
  }
}

// A disk on which Ann has a chance to rename her subfolder before and after every listing.
data Renamer {}

Renamer is Fs {
  forward begin, read, write, list_with_stat, stat_path, prefetch, mkdir, mkdir_above
  forward rename, remove

  fn list(self, at: At) -> Fs.list {
    if Renames.is_due() { rename_subfolder() }
    listed = Fs.list(at)
    if Renames.is_due() { rename_subfolder() }
    listed
  }
}

fn rename_subfolder() {
  {
    top = io.Folder.open_to_edit("mail/ann")
    (from, to) = if top.stat(".Later") is none { (".Soon", ".Later") } else { (".Later", ".Soon") }
    top.rename(from, to, durable: false)
    file_details.set_metadata(top, "", modified: stamp_now())
  } catch e {
    panic("{e}")
  }
}

test "a letter is found whenever, and however often, its subfolder is renamed" (bits: u64) {
  leave_correction_unread()
  change_shelf()
  with Renames = Whims { bits }, Fs = Renamer {} {
    expect anns_row() == "ann     1       2 (correction)  yet to read"
  }
}

// A disk on which Ann's mail program has a chance to move her filed letter to cur/ after every
// listing.
data Glancer {}

Glancer is Fs {
  forward begin, read, write, list_with_stat, stat_path, prefetch, mkdir, mkdir_above
  forward rename, remove

  fn list(self, at: At) -> Fs.list {
    listed = Fs.list(at)
    if Renames.is_due() { move_all(".Later/new", ".Later/cur", name => name) }
    listed
  }
}

test "a letter that nobody expects is found as it moves from new/ to cur/" {
  leave_correction_unread()
  io.make_folders("mail/ann/.Later/new")
  move_all("cur", ".Later/new", name => name)
  maildir = Maildir.open(io.Folder.open_to_edit("mail"), "ann")
  tag = desk().snapshot("leave").tag
  with Renames = Whims { bits: u64(1) << each(0..10) }, Fs = Glancer {} {
    expect maildir.find(tag, []).any(found => found.subfolder == ".Later/")
  }
}
