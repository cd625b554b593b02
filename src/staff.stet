// The staff list: who gets notices, where their mail is, and which groups they're in.
import csv
import smtp
import ./notice { Name }

pub data Person {
  name: Name,  // what their history is kept under, so it should never change
  address: smtp.Address,
  folder: Text,  // their Maildir, relative to the folder that holds everyone's mail
  groups: List<Name>,
}

data Row { name: Name, address: Text, folder: Text, groups: Text }

Row is csv.Csv

pub data ListError { message: Text }

pub fn parse(text: Str) -> List<Person> {
  rows = csv.decode<Row>(text, ',', csv.RecordOptions { trim_cells: true }) catch e {
    fail ListError { message: "{e}" }
  }

  // Someone who was listed twice would have each entry withdraw the other's mail.
  var people = List<Person>(), names = Set<Text>(), folders = Set<Text>()
  for row in rows {
    person = parse_row(row)
    if not names.add(person.name) { fail mistake(row, "is listed twice") }
    if not folders.add(person.folder) { fail mistake(row, "has someone else's folder") }
    people.push(person)
  }

  for row in rows {
    if row.folder.trim_suffix("/").cut_last('/') is (parent, some(_)) and folders.has(parent) {
      fail mistake(row, "has a subfolder of someone else's folder")
    }
  }

  people
}

fn parse_row(row: Row) -> Person {
  address = smtp.Address.parse(row.address) else fail mistake(row, "has an invalid address")
  folder = row.folder.trim_suffix("/")
  if folder.split('/').any(part => part is "" | "." | "..") {
    fail mistake(row, "needs a relative folder, with no '.' or '..' in it")
  }

  var groups = List<Name>()
  for word in row.groups.words() {
    groups.push(Name.of(word) else fail mistake(row, "has an invalid group, '{word}'"))
  }

  Person { name: row.name, address, folder, groups }
}

fn mistake(row: Row, what: Str) -> ListError { ListError { message: "{row.name} {what}" } }
