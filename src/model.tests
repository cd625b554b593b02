// Random days at work, compared with a model of everyone's mail.
import random
import server/scenarios { day, minute, move_clock, write_file }
import ./mailboxes { Action, Mailbox, needs_delivery }
import ./main
import ./readers { Beliefs }
import ./workplace { errata, hire, make_folder }

// There are few of each, so that changes are often undone.
type Topic = leave | pay
type Heading = days | keys | pets
type Wording = yes | no
type Who = ann | bo

table Groups | names: Str {
  neither    | ""
  depot      | "depot"
  shop       | "shop"
  both       | "depot shop"
}

type Days = Int where 0 <= it <= 2

// A section that names neither group is for everyone.
data Draft { wording: Wording, only_for: Groups }

type Event =
  | write(Topic, Heading, Draft)  // this and `remove` send the notice
  | remove(Topic, Heading)
  | act(Who, Action)
  | share(Who)  // the other person opens copies of their messages, which mustn't matter
  | regroup(Who, Groups)
  | deliver
  | remind(Topic, Days)
  | resend(Topic, Who)
  | wait(Days)
  | report

data Handbook { sections: Map<Heading, Draft>, sent: Text = "", version: Int = 0 }

fn Handbook.text(self) -> Text {
  var text = ""
  for heading, section in @sections {
    groups = section.only_for.names.replace(" ", ", ")
    brackets = if groups.is_empty() { "" } else { " [{groups}]" }
    text.add("## {heading.name}{brackets}\n{section.wording.name}\n")
  }

  text
}

fn Handbook.meant_for(self, groups: Groups) -> Beliefs {
  var beliefs = Beliefs()
  for heading, section in @sections {
    applies = match (section.only_for, groups) {
      (:neither, _) => true
      (_, :neither) | (:depot, :shop) | (:shop, :depot) => false
      else => true
    }

    if applies { beliefs[heading.name] = section.wording.name }
  }

  beliefs
}

data Workplace {
  notices: List<Handbook>,
  mailboxes: List<Mailbox>,
  groups: List<Groups>,
  today: Int = 0,
}

fn Workplace.new() -> Workplace {
  first = Handbook {
    sections: Map.of_pairs([(:days, Draft { wording: :yes, only_for: :neither })]),
  }

  var place = Workplace {
    notices: [first, first],
    mailboxes: Who.all.map(who => Mailbox { name: who.name }),
    groups: [:depot, :shop],
  }

  place.list_staff()
  for who in Who.all { make_folder("mail/{who.name}/.Archive/cur") }
  for topic in Topic.all { place.send(topic) }
  place
}

fn Workplace.list_staff(self) {
  hire(Who.all.map(who => (who.name, @groups[Int(who)].names)))
}

// What the report should say about each person.
fn Workplace.rows(self, topic: Topic) -> List<List<Text>> {
  notice = @notices[Int(topic)]
  Who.all.map(who => {
    @mailboxes[Int(who)].cells(topic.name, notice.meant_for(@groups[Int(who)]), notice.version)
  })
}

fn Workplace.send(edit self, topic: Topic) {
  edit notice = @notices[Int(topic)]
  if notice.text() != notice.sent {
    (notice.version, notice.sent) = (notice.version + 1, notice.text())
  }

  write_file("draft", headers(topic) + notice.sent)
  @run_sender("send draft", topic)
}

// A notice with no section is refused. The next run would show any change that it had made.
fn send_nothing(topic: Topic) {
  write_file("draft", headers(topic))
  ran = errata("send draft")
  expect (ran.exit_code, ran.stdout) == (2, "")
}

fn headers(topic: Topic) -> Text {
  "Notice: {topic.name}\nSubject: {topic.name}\nFrom: hr@example.com\n"
}

fn Workplace.run_sender(edit self, command: Str, topic: Topic, days: Int? = none) {
  for edit mailbox in @mailboxes { mailbox.before_run(topic.name) }
  rows = @rows(topic)
  duties =
    Who.all.map(who => @mailboxes[Int(who)].duty(topic.name, rows[Int(who)][3], @today, days))

  ran = errata(command)
  expect ran.exit_code == 0
  expect ran.stdout.starts_with("{topic.name}, version {@notices[Int(topic)].version}: ")
  reminded = duties.count(duty => duty is :remind)
  expect ran.stdout.contains(" {reminded} reminded") == (reminded > 0)
  overdue = Who.all.filter(who => duties[Int(who)] is :ask_in_person)
  expect ran.stdout.lines()[1..].join("\n")
    == overdue.map(who => "ask in person: {who.name}").join("\n")

  for who in Who.all {
    @mailboxes[Int(who)].after_run(topic.name, duties[Int(who)], @today)
  }

  for row in @rows(topic) { expect not row.has(needs_delivery) }
}

fn Workplace.resend(edit self, topic: Topic, who: Who) {
  notice = copy @notices[Int(topic)]
  applies = not notice.meant_for(@groups[Int(who)]).is_empty()
  ran = errata("resend {topic.name} {who.name}")
  if applies {
    expect ran.exit_code == 0
    expect ran.stdout == "{topic.name}, version {notice.version}: resent to {who.name}\n"
    @mailboxes[Int(who)].before_run(topic.name)
  } else {
    expect (ran.exit_code, ran.stdout) == (2, "")
  }

  // Nobody else's mail is changed, or even looked at.
  for other in Who.all {
    is_served = applies and other == who
    @mailboxes[Int(other)].after_run(topic.name, if is_served { :resend } else { :leave }, @today)
  }

  if applies { expect @rows(topic)[Int(who)][3].starts_with("yet to read") }
}

fn Workplace.check_report(edit self, topic: Topic) {
  ran = errata("report {topic.name}")
  expect ran.exit_code == 0
  for edit mailbox in @mailboxes {
    mailbox.before_run(topic.name)
    mailbox.after_run(topic.name, :leave, @today)
  }

  shown = ran.stdout.trim().lines()[2..].map(line => {
    line.split_text("  ").map(cell => "{cell.trim()}").filter(cell => not cell.is_empty())
  })

  expect shown == @rows(topic)
}

fn Workplace.apply(edit self, event: Event) {
  match event {
    :write(topic, heading, section) => {
      @notices[Int(topic)].sections[heading] = section
      @send(topic)
    }
    :remove(topic, heading) => {
      if @notices[Int(topic)].sections.keys() == [heading] { return send_nothing(topic) }
      @notices[Int(topic)].sections.retain((other, _) => other != heading)
      @send(topic)
    }
    :act(who, action) => @mailboxes[Int(who)].act(action)
    :share(who) => @mailboxes[Int(who)].share_with(Who.all[1 - Int(who)].name)
    :regroup(who, groups) => {
      @groups[Int(who)] = groups
      @list_staff()
    }
    :deliver => for topic in Topic.all { @run_sender("deliver {topic.name}", topic) }
    :remind(topic, days) => @run_sender("remind {topic.name} --days {days}", topic, days)
    :resend(topic, who) => @resend(topic, who)
    :wait(days) => {
      move_clock(day * days + minute)
      @today += days
    }
    :report => for topic in Topic.all { @check_report(topic) }
  }
}

fn play(events: [Event]) {
  scenarios.run(main.main, autostart: false, () => {
    var place = Workplace()
    for event in events { place.apply(event) }
    for event in [Event.report, :deliver, :report] { place.apply(event) }
  })
}

test "whatever is sent and done with it, each reader is led to the newest version" (
  events: List<Event>,
) with scenarios {
  set_time_limit(120s)
  play(events)
}

fn pick<T: Copy>(edit rng: random.Rng, choices: [T]) -> T { choices[rng.below(choices.size)] }

// Generated lists are mostly short, and some rules take six or seven events to reach.
test "the same holds through a long and busy history" (seed: u32) with scenarios {
  set_time_limit(120s)
  var rng = random.new(seed), events = List<Event>()
  for _ in 0..60 {
    (topic, heading) = (pick(edit rng, Topic.all), pick(edit rng, Heading.all))
    (who, groups) = (pick(edit rng, Who.all), pick(edit rng, Groups.all))
    events.push(match rng.below(18) {
      0..=3 =>
        :write(topic, heading, Draft { wording: pick(edit rng, Wording.all), only_for: groups })
      4 => :remove(topic, heading)
      5..=6 => :act(who, :open)
      7..=12 => :act(who, pick(edit rng, Action.all))
      13 => :regroup(who, groups)
      14 => :deliver
      15..=16 => :share(who)
      else => :report
    })
  }

  play(events)
}

// One section of one notice, so that reminders pile up and their changes are often undone.
test "the same holds for people who are reminded again and again" (seed: u32) with scenarios {
  set_time_limit(120s)
  var rng = random.new(seed), events = List<Event>()
  for _ in 0..60 {
    (who, groups) = (pick(edit rng, Who.all), pick(edit rng, Groups.all))
    events.push(match rng.below(20) {
      0..=3 =>
        :write(:leave, :days, Draft { wording: pick(edit rng, Wording.all), only_for: groups })
      4..=6 => :act(who, pick(edit rng, Action.all))
      7..=8 => :act(who, :delete_unread)
      9 => :regroup(who, groups)
      10..=15 => :remind(:leave, rng.below(3))
      16..=18 => :wait(rng.below(3))
      else => :report
    })
  }

  play(events)
}

test "the same holds for people who keep asking for a fresh copy" (seed: u32) with scenarios {
  set_time_limit(120s)
  var rng = random.new(seed), events = List<Event>()
  for _ in 0..60 {
    (who, groups) = (pick(edit rng, Who.all), pick(edit rng, Groups.all))
    draft = Draft { wording: pick(edit rng, Wording.all), only_for: groups }
    events.push(match rng.below(20) {
      0..=2 => :write(:leave, pick(edit rng, [Heading.days, Heading.keys]), draft)
      3..=4 => :act(who, :open)
      5..=7 => :act(who, pick(edit rng, Action.all))
      8..=9 => :regroup(who, groups)
      10..=13 => :resend(:leave, who)
      14..=17 => :remind(:leave, rng.below(3))
      18 => :wait(rng.below(3))
      else => :report
    })
  }

  play(events)
}
