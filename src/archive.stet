// The office's notices/ folder, which has every published version of each notice.
import io
import json { Json }
import system
import ./notice { Name, Notice }
import ./office { BadFile, Office, decode }
import ./plan { Versions }
import ./records

// The tag is random, so that no other notice has it, even one of the same name in another office.
pub data Published { tag: Name, versions: Versions }

pub Published is Json { is_saved = true }

fn Published.add(edit self, draft: Notice) {
  // Letters name their version by number and their notice by tag, so neither ever changes.
  claim @tag == old @tag
  claim identical(@versions, old @versions) or identical(@versions, old @versions + [draft])
  claim plan.newest(@versions) == draft

  // `==` ignores the order of the sections.
  latest = plan.newest(@versions)
  if latest != draft or latest.sections.keys() != draft.sections.keys() { @versions.push(draft) }
}

fn file_of(desk: Office, name: Str) -> Path { "{desk.folder}/notices/{name}.json" }

// A copy of a notice's file has the same tag, so each would withdraw the other's letters.
fn decode_notice(name: Str, path: Path, saved: [u8]) -> Published {
  claim if succeeds {
    every version in result.versions { version.name == name }
  }

  published = decode<Published>(path, saved)
  if published.versions.first_where(version => version.name != name) is some(other) {
    fail BadFile { path: "{path}", why: "it holds the notice {other.name}, so move it away" }
  }

  published
}

pub fn notice_names(desk: Office) -> List<Text> {
  office.names_in("{desk.folder}/notices")
    .filter_map(file => file.strip_suffix(".json"))
    .filter(name => notice.is_name(name))
    .map(name => "{name}")
}

// A notice's file only grows, so its size says whether there's a new version.
pub fn file_size(desk: Office, name: Str) -> Int? { io.stat(file_of(desk, name))?.size }

pub fn read_notice(desk: Office, name: Str) -> Published {
  // The versions are synced after they're read, so no power cut can take one of them back.
  claim if succeeds {
    io.read returned _ and after io.read(file) returned _ { io.sync_parent(file) returned _ }
  }

  path = file_of(desk, name)
  published = decode_notice(name, path, io.read(path))

  // Its sender may have been killed before it synced. A power cut mustn't undo a version once it
  // has been mailed, or its number would be used again.
  io.sync_parent(path)
  published
}

// Makes the draft the newest version of its notice, unless it already is. Senders take turns here.
pub fn publish(desk: Office, draft: Notice) {
  claim never uses files except [files.read, io.make_folders, io.update]

  io.make_folders("{desk.folder}/notices")
  path = file_of(desk, draft.name)
  new_tag = office.random_name()
  io.update(path, contents => {
    var published = if contents is some(saved) {
      decode_notice(draft.name, path, saved)
    } else {
      Published { tag: new_tag, versions: [draft] }
    }

    saved_count = published.versions.size
    published.add(draft)
    if published.versions.size > saved_count {
      check_nobody_is_ahead(desk, draft.name, published.tag, saved_count)
    }

    json.encode(published).into_bytes()
  })
}

data Outrun { notice: Text, saved_count: Int, person: Text, version: Int }

Outrun is Shown {
  fn text(self) -> LogLine {
    system.unquoted_line(
      "{@notice}: {@person} was sent version {@version}, but the saved notice ends at version "
        + "{@saved_count}, so restore a later copy or move their history away"
    )
  }
}

// If a notice's file was restored from a backup, its next number may have been used. Whoever had
// that version would then seem to have the new one.
fn check_nobody_is_ahead(desk: Office, name: Str, tag: Str, saved_count: Int) {
  // One person's damaged history mustn't keep a new version from everyone else.
  records.each_history(desk, name, tag, if_unreadable: :skip, (person, past) => {
    for letter in reverse past.letters {
      if letter.version > saved_count and letter.fate is not :unsent {
        fail Outrun { notice: name, saved_count, person, version: letter.version }
      }
    }
  })
}
