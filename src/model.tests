// Random days at work, compared with a model of the readers.
import server/scenarios
import ./main
import ./readers { Beliefs, Reader }
import ./workplace { errata, flag_unread, hire, send }

// There are few of each, so that changes are often undone.
type Heading = days | keys | pets
type Wording = yes | no
type Group = depot | shop
type Who = Int where 0 <= it <= 1

data Draft { wording: Wording, only_for: Group? }

type Event =
  | write(Heading, Draft)
  | remove(Heading)
  | open(Who)
  | glance(Who)  // their mail program moves the message to cur/, unread
  | regroup(Who, Group)

fn draft_text(sections: Map<Heading, Draft>) -> Text {
  var text = ""
  for heading, section in sections {
    groups = if section.only_for is some(group) { " [{group.name}]" } else { "" }
    text.add("## {heading.name}{groups}\n{section.wording.name}\n")
  }

  text
}

fn meant_for(group: Group, sections: Map<Heading, Draft>) -> Beliefs {
  var beliefs = Beliefs()
  for heading, section in sections {
    if (section.only_for else group) == group { beliefs[heading.name] = section.wording.name }
  }

  beliefs
}

test "whatever is sent and opened, each reader is led to the newest version" (events: List<Event>)
    with scenarios {
  set_time_limit(120s)
  scenarios.run(main.main, autostart: false, () => {
    var people = [Reader { name: "ann" }, Reader { name: "bo" }], groups = [Group.depot, Group.shop]
    var sections = Map.of_pairs([(Heading.days, Draft { wording: :yes, only_for: none })])
    var version = 1, published = draft_text(sections)
    hire([("ann", "depot"), ("bo", "shop")])
    _ = send(published)

    for event in events {
      match event {
        :write(heading, section) => sections[heading] = section
        :remove(heading) => sections.retain((other, _) => other != heading)
        :open(who) => people[who].open_mail()
        :glance(who) => _ = flag_unread(people[who].name, "")
        :regroup(who, group) => {
          groups[who] = group
          hire([("ann", groups[0].name), ("bo", groups[1].name)])
          expect errata("deliver").exit_code == 0
        }
      }

      if draft_text(sections) != published {
        (version, published) = (version + 1, draft_text(sections))
        _ = send(published)
      }

      for who, person in people {
        person.expect_led_to(meant_for(groups[who], sections), version)
      }
    }
  })
}
