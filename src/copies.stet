// The names of our files in a Maildir, and what a name says about whether its file was opened.
//
// A message that we send is a letter. A reader may rename its file, or link it under several names,
// and each of those is a copy. They all begin with the letter's name.

pub type Place = tmp | new | cur

pub type State =
  | unread
  | opened
  | held  // in tmp/, where no reader looks: not yet delivered, or withdrawn

pub data Copy {
  subfolder: Text = "",  // empty for the inbox, or else like ".Archive/"
  place: Place,
  letter: Text,
  suffix: Text = "",  // what follows the letter's name, such as ":2,S"
}

const ending = ".errata"
const held_suffix = ".held"
const unique_size = 16  // in hex digits

// A Maildir name is a time, something unique and a host. The tag is the same in every letter of a
// notice, which is how they're told from other mail without reading any.
pub fn letter_name(now: Moment, tag: Str, unique: Str) -> Text {
  "{now.seconds()}.{tag}_{unique}{ending}"
}

// When a letter was written, in seconds since 1970. No rename or touch of its file changes that.
pub fn second_of(letter: Str) -> Int? { letter.cut('.').0.to_int() }

// The rest of a letter's name, which no other letter has, whatever its time.
pub fn id_of(letter: Str) -> Str { letter.cut('.').1 else letter }

// Whether `letter_name` could have made this name, less its ending.
fn is_well_formed(stem: Str, tag: Str) -> Bool {
  (time, some(rest)) = stem.cut('.') else return false
  unique = rest.strip_prefix(tag)?.strip_prefix("_") else return false
  time.parse_digits(10) is not none
    and unique.size == unique_size
    and unique.bytes.all(byte => byte is '0'..='9' | 'a'..='f')
}

pub fn held_copy(letter: Str) -> Copy {
  claim result.path() == "tmp/{letter}.held"

  Copy { place: :tmp, letter, suffix: held_suffix }
}

// Returns none unless the file's name begins like that of a letter with this tag.
pub fn recognize(tag: Str, subfolder: Str, place: Place, file_name: Str) -> Copy? {
  // A copy names the file that it was made from, so that no other can be moved in its place.
  claim if result is some(one) {
    one.subfolder == subfolder and one.place == place and one.letter + one.suffix == file_name
  }

  // Other mail is never taken for ours, and nor is a file that a reader has in tmp/.
  claim if result is some(one) {
    file_name.cut('.') is (_, some(rest))
      and rest.starts_with(tag)
      and one.letter.ends_with(ending)
      and (place is not :tmp or one.suffix == held_suffix)
  }

  (_, some(rest)) = file_name.cut('.') else return none
  if not rest.starts_with(tag) { return none }
  (stem, some(suffix)) = file_name.cut_text(ending) else return none
  if not is_well_formed(stem, tag) { return none }

  // Anything else in tmp/ belongs to a reader that's in the middle of moving it.
  if place is :tmp and suffix != held_suffix { return none }
  Copy { subfolder, place, letter: "{stem}{ending}", suffix }
}

pub fn Copy.path(self) -> Text { "{@subfolder}{@place.name}/{@letter}{@suffix}" }

pub fn Copy.state(self) -> State {
  // Only a file in tmp/ is taken for our own to delete.
  claim (result is :held) == (@place is :tmp)

  // A file that's flagged as seen, replied to or passed on is never taken for unread.
  claim if @suffix.cut(':') is (_, some(info))
      and (info.has('S') or info.has('R') or info.has('P')) {
    result is not :unread
  }

  // Nor is one in cur/ whose name isn't a Maildir's.
  claim if @place is :cur and result is :unread {
    @suffix.cut(':') is (_, some(info)) and info.starts_with("2,")
  }

  // Moving a file, or giving it other flags, doesn't open it.
  claim if @suffix.cut(':') is ("", some(info)) and info.starts_with("2,") and result is :opened {
    info.has('S') or info.has('R') or info.has('P')
  }

  // A file that's as we delivered it is unread.
  claim if @place is :new and @suffix.is_empty() { result is :unread }

  if @place is :tmp { return :held }

  // Servers add fields before the colon, such as ",U=17".
  (fields, info) = @suffix.cut(':')
  if not fields.is_empty() and not fields.starts_with(",") { return :opened }
  flags = info else return if @place is :new { :unread } else { :opened }
  was_acted_on = flags.has('S') or flags.has('R') or flags.has('P')
  if flags.starts_with("2,") and not was_acted_on { :unread } else { :opened }
}
