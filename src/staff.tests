const header = "name,address,folder,groups\n"

fn refusal(rows: Str) -> Text {
  _ = parse(header + rows) catch e { return e.message }
  "accepted"
}

test "each row is a person" {
  people =
    parse(header + "ann, ann@example.com, ann/Maildir/, depot drivers\nbo,b@example.com,bo,\n")
  expect people.map(person => person.name) == ["ann", "bo"]
  expect people.map(person => person.folder) == ["ann/Maildir", "bo"]
  expect people[0].groups == ["depot", "drivers"] and people[1].groups.is_empty()
  expect parse(header).is_empty()
}

test "nobody is listed twice, by name or by folder" {
  ann = "ann,a@example.com,ann,\n"
  expect refusal(ann + "ann,b@example.com,bo,\n") == "ann is listed twice"
  expect refusal(ann + "bo,b@example.com,ann/,\n") == "bo has someone else's folder"
  expect refusal("bo,b@example.com,ann/.bo,\n" + ann)
    == "bo has a subfolder of someone else's folder"
}

test "a folder has one spelling, and stays inside the mail folder" {
  folder = each("", "/etc", "../bo", "./ann", "ann//Maildir")
  expect refusal("ann,a@example.com,{folder},\n")
    == "ann needs a relative folder, with no '.' or '..' in it"
}

test "names, addresses and groups are checked" {
  expect refusal("ann,nobody,ann,\n") == "ann has an invalid address"
  expect refusal("ann,a@example.com,ann,Depot\n") == "ann has an invalid group, 'Depot'"
  expect refusal("../ann,a@example.com,ann,\n").contains("must be lower-case letters")
  expect parse("name,address,folder\n") fails ListError { .. }
}
