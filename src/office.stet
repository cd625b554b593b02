// The folder that every run shares, and a snapshot of one notice in it. This module only reads.
//
//     staff.csv                      written by hand
//     notices/NOTICE.json            every version of a notice (archive.stet)
//     people/PERSON/NOTICE.TAG.json  a person's history of it, in the folder that's their lock
//                                    (records.stet)
//     opened/, withdrawn/, strays/   notes about letters in other people's Maildirs (hearsay.stet)
import codec
import io
import json { Json }
import system
import ./archive { Published }
import ./notice { Name }
import ./plan { Versions }
import ./staff { Person }

pub data Office { folder: Path }

// A file that can be read, but doesn't make sense.
pub data BadFile { path: Text, why: Text }

pub BadFile is Shown {
  fn text(self) -> LogLine { system.unquoted_line("{@path}: {@why}") }
}

fn Office.staff_file(self) -> Path { "{@folder}/staff.csv" }

// The names in one of the office's folders, which are made when they're first needed.
pub fn names_in(folder: Path) -> List<Text> {
  io.list_names(folder) catch io.Error { reason: :missing, .. } { [] }
}

pub fn decode<T: Json + Owned>(path: Path, saved: [u8]) -> T {
  json.decode_saved<T>(saved) catch e { fail BadFile { path: "{path}", why: "{e}" } }
}

pub fn random_name() -> Text { codec.hex(Random.bytes(8)) }

pub fn Office.staff(self) -> List<Person> {
  staff.parse(io.read_text(@staff_file())) catch staff.ListError(e) {
    fail BadFile { path: "{@staff_file()}", why: e.message }
  }
}

// A notice and the staff list, as they were at one time.
pub type Snapshot {
  pub readonly name: Text,
  pub readonly tag: Name,
  pub readonly versions: Versions,
  pub readonly people: List<Person>,
  pub readonly stamp: Stamp,
}

// This changes with each new version, and each edit of the staff list.
pub type Stamp { notice_size: Int?, staff: io.Stat? }

pub fn Office.stamp(self, name: Str) -> Stamp {
  Stamp { notice_size: archive.file_size(self, name), staff: io.stat(@staff_file()) }
}

pub fn Office.snapshot(self, name: Str) -> Snapshot {
  claim if succeeds {
    last archive.read_notice(_, name) returned published
      and identical(result.versions, published.versions)
  }

  claim never uses files except [files.read, io.sync_parent]

  // No notice is delivered under another's name, where it would withdraw its own newer letters.
  claim if succeeds {
    result.name == name and every version in result.versions { version.name == name }
  }

  stamp = @stamp(name)  // This comes first, so that a change during the reads shows later.
  Published { tag, versions } = archive.read_notice(self, name)
  people = @staff()
  Snapshot { name, tag, versions, people, stamp }
}
