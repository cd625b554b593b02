import system { FakeDisk }

const letter = "17.tag_0123456789abcdef.errata"

with Fs, Disk, FileInfo, FileControl = FakeDisk.new()

fn empty_maildir() -> Maildir {
  for place in Place.all { io.make_folders("mail/ann/{place.name}") }
  Maildir.open(io.Folder.open_to_edit("mail"), "ann")
}

fn maildir_with_letter() -> Maildir {
  maildir = empty_maildir()
  maildir.hold(letter, "Hello")
  maildir.release(letter)
  maildir
}

fn Maildir.paths(self) -> List<Text> { @find("tag", [letter]).map(found => found.path()) }

test "a letter is delivered through tmp/, and can be taken back while it's unread" {
  maildir = maildir_with_letter()
  expect io.read_text("mail/ann/new/{letter}") == "Hello"
  expect maildir.withdraw(maildir.find("tag", [])[0])
  expect maildir.paths() == ["tmp/{letter}.held"]
  maildir.discard(copies.held_copy(letter))
  expect maildir.paths().is_empty()
}

test "a held letter outlasts a power cut, whole" {
  empty_maildir().hold(letter, "Hello")
  Disk.restart(each(0..10))
  expect io.read_text("mail/ann/tmp/{letter}.held") == "Hello"
}

test "a withdrawal that's refused isn't taken for a lost race" {
  maildir = maildir_with_letter()
  Fs.rename.answer_next(:failed(:denied))
  expect maildir.withdraw(maildir.find("tag", [])[0]) fails io.Error { reason: :denied, .. }
}

test "a reader who renames first keeps the letter" {
  maildir = maildir_with_letter()
  unread = maildir.find("tag", [])[0]
  io.rename("mail/ann/new/{letter}", "mail/ann/cur/{letter}:2,S")
  expect not maildir.withdraw(unread)
  expect maildir.paths() == ["cur/{letter}:2,S"]
}

test "a letter is found in a subfolder, but not through a link" {
  maildir = maildir_with_letter()
  io.make_folders("mail/ann/.Work/cur")
  io.rename("mail/ann/new/{letter}", "mail/ann/.Work/cur/{letter}:2,")
  Fs.files["mail/bo/new/{letter}"] = []
  file_details.make_symlink("../bo", "mail/ann/.Bo")
  expect maildir.paths() == [".Work/cur/{letter}:2,"]
}

test "a Maildir whose new/ is a link is refused" {
  maildir = empty_maildir()
  io.remove("mail/ann/new")
  io.make_folders("elsewhere")
  file_details.make_symlink("../../elsewhere", "mail/ann/new")
  expect maildir.find("tag", []) fails io.Error { reason: :link, .. }
}

test "a letter belongs to the Maildir's owner, and is as private as the Maildir" {
  maildir = empty_maildir()
  (folder_mode, letter_mode) = each((0o700, 0o600), (0o750, 0o640), (0o777, 0o660))
  file_details.chmod("mail/ann", folder_mode)
  file_details.chown("mail/ann", 1001, 1002)
  maildir.hold(letter, "Hello")
  details = file_details.metadata("mail/ann/tmp/{letter}.held", false) else panic("it's held")
  expect (details.user, details.group, details.mode) == (1001, 1002, letter_mode)
}
