// One person's live Maildir. Its reader takes no lock, and may rename any file at any time.
import file_details
import io
import system { FileTime }
import tasks
import ./copies { Copy, Place }

// Its owner may have planted links in it, and an io.Folder follows none.
pub type Maildir { top: io.Folder, path: Text }

// Longer than a tick of the clock that stamps files on Linux.
const stamp_tick = 50ms

const max_listings = 100

pub fn Maildir.open(mail: io.Folder, path: Str) -> Maildir {
  Maildir { top: mail.subfolder(path), path }
}

// It's the same Maildir as one that had either of these. Its path outlasts a restore, and its
// inodes outlast a rename. Two inodes are less likely than one to be used again together.
pub fn Maildir.aliases(self) -> List<Text> {
  top = @top.stat() else fail @top.error("", :missing)
  cur = @top.stat("cur") else fail @top.error("cur", :missing)
  [@path, "/{top.device}/{top.inode}/{cur.inode}"]
}

// A folder that letters can be in.
data Shelf { subfolder: Text, place: Place, stat: io.Stat }

fn Shelf.path(self) -> Text { "{@subfolder}{@place.name}" }

// Renaming a subfolder changes the stamp of the top folder, and of no shelf.
data Layout { shelves: List<Shelf>, top: io.Stat }

fn Maildir.layout(self) -> Layout {
  shelves = @shelves()

  // This comes last, so that it shows a rename that hid a shelf just now.
  top = @top.stat() else fail @top.error("", :missing)
  Layout { shelves, top }
}

// Each new/ comes before its cur/, so a listing can't miss a file that moves from one to the other.
fn Maildir.shelves(self) -> List<Shelf> {
  claim if succeeds {
    result.first() is some(first) and first.subfolder == "" and first.place is :tmp
  }

  var shelves = List<Shelf>()
  for place in Place.all {
    stat = @top.stat(place.name) else fail @top.error(place.name, :missing)
    shelves.push(Shelf { subfolder: "", place, stat })
  }

  for name in @top.list_names() {
    if not name.starts_with(".") or @top.stat(name)?.kind != :folder { continue }
    for place in [Place.new, Place.cur] {
      if @top.stat("{name}/{place.name}") is some(stat) and stat.kind is :folder {
        shelves.push(Shelf { subfolder: "{name}/", place, stat })
      }
    }
  }

  shelves
}

fn Maildir.list(self, shelves: [Shelf], tag: Str) -> List<Copy> {
  claim if succeeds {
    every one in result { copies.recognize(tag) returned some(one) }
  }

  var found = List<Copy>()
  for shelf in shelves {
    // A shelf that has just gone changes the layout, so no letter is given up on because of it.
    names = @top.list_names(shelf.path()) catch io.Error { reason: :missing, .. } { continue }
    for name in names {
      if copies.recognize(tag, shelf.subfolder, shelf.place, name) is some(one) { found.push(one) }
    }
  }

  found
}

spec fn has_all(found: [Copy], letters: [Text]) -> Bool {
  every letter in letters {
    any one in found { one.letter == letter }
  }
}

// Finds the copies of the letters that have this tag. A listing can miss a file that's renamed
// while it runs, so an expected letter is left out only if no folder changed during the listing.
pub fn Maildir.find(self, tag: Str, expected: [Text]) -> List<Copy> {
  claim if succeeds { last Maildir.list(_, _, tag) returned result }

  // It gives up on a letter only after a listing that began once the stamps had settled, and that
  // left them as they were.
  claim if succeeds and not has_all(result, expected) {
    last settle(settled) returned true
      and last Maildir.list(_, listed) returned _
      and last Maildir.layout returned latest
      and latest == settled
      and latest.shelves == listed
      and (after settle returned _ { Maildir.list called })
      and (after Maildir.list returned _ { Maildir.layout called })
  }

  var layout = @layout(), is_settled = false
  for _ in 0..max_listings {
    invariant if is_settled { last settle(stamps) returned true and stamps == layout }

    found = @list(layout.shelves, tag)
    if expected.all(letter => found.any(one => one.letter == letter)) { return found }

    afterward = @layout()
    if is_settled and afterward == layout { return found }
    layout = afterward
    is_settled = settle(layout)
  }

  fail @busy()
}

// Two changes in one tick leave the same stamp, so this lets the tick of the last one pass. Returns
// false if the wait was cut short.
fn settle(layout: Layout) -> Bool {
  stamps = layout.shelves.map(shelf => shelf.stat.modified) + [layout.top.modified]
  now = Clock.now()
  unsettled = stamps.filter(stamp => stamp.moment() >= now - tick_of(stamp))
  wait = unsettled.map(stamp => tick_of(stamp)).max() else return true
  tasks.sleep(wait) is :woke
}

// A stamp with no fraction may be from a disk that keeps only whole seconds.
fn tick_of(stamp: FileTime) -> Duration {
  if stamp.subsecond_nanos == 0 { 1s + stamp_tick } else { stamp_tick }
}

// Makes the renames so far durable. tmp/ is last, so that a power cut can't lose a letter.
pub fn Maildir.sync(self) {
  claim never uses files except [files.read, io.Folder.sync]
  claim if succeeds { last io.Folder.sync(_, path) returned _ and path == "tmp" }

  shelves = @shelves()
  for shelf in reverse shelves { @top.sync(shelf.path()) }
}

// The failure for a Maildir that keeps changing.
pub fn Maildir.busy(self) -> io.Error { @top.error("", :busy) }

// Writes a letter to tmp/, with the owner and permissions of the Maildir.
pub fn Maildir.hold(self, letter: Str, message: [u8]) {
  // It writes to a new file in tmp/, so it can't replace anything.
  claim before io.Folder.create_new(_, path) { path == copies.held_copy(letter).path() }
  claim io.File.add.calls.size <= 1
  claim never uses files except [
    io.Folder.create_new,
    file_details.copy_permissions,
    io.File.add,
    io.File.sync,
    io.Folder.sync,
  ]

  // The message and its name are on the disk before the history can mention the letter.
  claim if succeeds {
    io.File.add(_, message) returned _
      and (after io.File.add returned _ { io.File.sync returned _ })
      and (after io.Folder.create_new returned _ { io.Folder.sync(_, "tmp") returned _ })
  }

  path = copies.held_copy(letter).path()
  file = @top.create_new(path, replacing: none, mode: 0o600)
  if not file_details.copy_permissions(@top, file, mask: 0o660) { fail file.error(:denied) }
  file.add(message)
  file.sync()
  @top.sync("tmp")
}

// Puts a held letter where the reader will see it.
pub fn Maildir.release(self, letter: Str) {
  claim before io.Folder.rename(_, from, to, durable) {
    from == copies.held_copy(letter).path()
      and to == Copy { place: :new, letter }.path()
      and durable
  }

  claim if succeeds { io.Folder.rename returned _ }
  claim never uses files except [io.Folder.rename]

  @top.rename(copies.held_copy(letter).path(), Copy { place: :new, letter }.path())
}

// Races the reader for an unread copy, and returns true if it's now held. Both rename the same
// name, and the kernel lets only one succeed, so a copy that has just been opened can't be taken.
pub fn Maildir.withdraw(self, unread: Copy) -> Bool {
  proved require unread.state() is :unread
  claim before io.Folder.rename(_, from, to, durable) {
    from == unread.path() and to == copies.held_copy(unread.letter).path() and durable
  }

  claim if succeeds { result == (io.Folder.rename returned _) }
  claim never uses files except [io.Folder.rename]

  held = copies.held_copy(unread.letter)
  @top.rename(unread.path(), held.path()) catch io.Error { reason: :missing, .. } { return false }
  true
}

pub fn Maildir.discard(self, held: Copy) {
  proved require held.state() is :held
  claim before io.Folder.remove(_, path) { path == held.path() }
  claim never uses files except [io.Folder.remove]

  @top.remove(held.path())
}
