const letter = "17.tag_0123456789abcdef.errata"

fn state_of(place: Place, suffix: Str) -> State? {
  recognize("tag", "", place, letter + suffix)?.state()
}

test "a letter is recognized under its new name" {
  expect letter_name(Moment.from_seconds(17), "tag", "0123456789abcdef") == letter
  found = recognize("tag", ".Archive/", :cur, "{letter},U=5:2,S") else panic("it has the tag")
  expect found.letter == letter and found.path() == ".Archive/cur/{letter},U=5:2,S"
}

test "a letter's name says when it was written" (now: Moment) {
  expect second_of(letter_name(now, "tag", "0123456789abcdef")) == now.seconds()
}

test "other mail isn't recognized" {
  name = each(
    letter.replace("tag", "other"),
    letter.replace("errata", "host"),
    "17.M1P2.host:2,S",
    ".{letter}.swp",
    "",
    "read-{letter}",
    letter.replace(".errata", "-seen.errata"),
  )

  expect recognize("tag", "", :new, name) is none
}

test "listing, flagging or trashing a message doesn't open it" {
  expect state_of(:new, each("", ",U=5", ",S=812", ":2,")) == :unread
  expect state_of(:cur, each(":2,", ":2,F", ":2,T", ":2,s", ",S=812:2,")) == :unread
}

test "seeing, answering or forwarding it does, and so does a rename that isn't understood" {
  expect state_of(each(Place.new, Place.cur), each(":2,S", ":2,FST", ":2,R", ":2,P")) == :opened
  expect state_of(:cur, each("", ":1,", ".read", ";2,S")) == :opened
}

test "only our own files in tmp/ are held" {
  expect recognize("tag", "", :tmp, "{letter}.held") == held_copy(letter)
  expect state_of(:tmp, each("", ":2,S")) is none
}
