// Brings each person's Maildir up to the newest version of a notice.
import io
import ./copies { Copy }
import ./hearsay { Notes }
import ./history { Fate, History, Letter, Reminder }
import ./maildir { Maildir }
import ./message
import ./office { Office, Snapshot, random_name }
import ./plan
import ./records { Record }
import ./reminders { Days }
import ./rounds { Round }
import ./staff { Person }

// A reader who never stops renaming a letter mustn't hold a sender up for good.
const max_steps = 100

pub type Outcome =
  | delivered  // they got the whole notice
  | swapped    // they got it in place of an unread letter
  | corrected  // they got a correction, perhaps in place of an unread one
  | reminded   // they got a reminder, perhaps in place of an unread letter
  | withdrawn  // they no longer need their unread letter
  | unchanged
  | overdue  // they're due a fourth reminder, which a summary counts as unchanged

pub data Summary {
  version: Int,
  outcomes: Map<Text, Outcome>,  // by person
  failures: Map<Text, Text>,
  overdue: List<Text>,  // in the staff list's order
}

// If the notice or the staff list changes on the way, this starts again, which does nothing to
// those who are up to date. With `remind_after`, it also reminds those who are due.
pub fn deliver(desk: Office, mail: io.Folder, name: Str, remind_after: Days? = none) -> Summary {
  // Each person is visited in their own Maildir, with their own history.
  claim before visit(_, maildir, record, person) {
    (any Maildir.open(_, folder) returned opened {
      folder == person.folder and identical(opened, maildir)
    })
      and any records.take_turn(_, _, whose) returned some(turn) {
        whose == person and identical(turn, record)
      }
  }

  // Nobody is reminded sooner than was asked for, or sent a fresh copy.
  claim before visit(_, _, _, _, days, is_resend) {
    (days is none or days == remind_after) and not is_resend
  }

  // It ends only after a round that reached everyone in time, and hides no failure from that round.
  claim if succeeds {
    last rounds.visit_everyone<Outcome> returned visits
      and not visits.has(:out_of_date)
      and result.failures.is_empty() == visits.all(visited => visited is :done(_))
  }

  var outcomes = Map<Text, Outcome>()

  // Those whose mail an earlier round changed, or may have before it failed, aren't reminded.
  var served = Set<Text>()
  var has_gone_back = false
  loop {
    round = Round.begin(desk, name)
    snapshot = round.snapshot
    visits = rounds.visit_everyone(round, mail, (person, maildir, edit record) => {
      days = if served.has(person.name) { none } else { remind_after }
      visit(round, maildir, edit record, person, days)
    })

    var failures = Map<Text, Text>(), overdue = List<Text>()
    for index, person in snapshot.people {
      invariant failures.is_empty() == every done in 0..index { visits[done] is not :failed(_) }

      if visits[index] is :done(:overdue) { overdue.push(person.name) }
      match visits[index] {
        :done(:unchanged | :overdue) => _ = outcomes.get_or_insert(person.name, :unchanged)
        :done(outcome) => outcomes[person.name] = outcome
        :failed(why) => failures[person.name] = why
        :out_of_date => {}
      }

      if visits[index] is not (:done(:unchanged | :overdue) | :out_of_date) {
        _ = served.add(person.name)
      }
    }

    if visits.has(:out_of_date) { continue }

    // Someone whose letter was withdrawn on another's turn may need one in its place. One more
    // round sees to that, and a reader who keeps planting letters can't force a third.
    if has_gone_back or not round.notes.has_new_withdrawals() {
      return Summary { version: snapshot.versions.size, outcomes, failures, overdue }
    }

    has_gone_back = true
  }
}

// Sends one person a fresh copy of the whole notice, unless the snapshot is out of date.
pub fn resend(round: Round, mail: io.Folder, person: Person) -> rounds.Visit<Outcome> {
  // The only Maildir that's opened is this person's, and it's visited with their own history.
  claim before Maildir.open(_, folder) { folder == person.folder }
  claim before visit(visited_from, maildir, record, visited, _, is_resend) {
    is_resend
      and visited == person
      and identical(visited_from, round)
      and (any Maildir.open returned opened { identical(opened, maildir) })
      and any records.take_turn(_, _, whose) returned some(turn) {
        whose == person and identical(turn, record)
      }
  }

  claim visit.calls.size <= 1
  claim if succeeds { (result is :done(_)) == (visit returned _) }
  claim if succeeds and result is :out_of_date { visit never called }

  // Whoever had this Maildir may have a letter in it, which is about to be withdrawn. A turn notes
  // that they've moved, as it would on any other run.
  for other in records.displaced_by(round.desk, round.snapshot, person) {
    _turn = records.take_turn(round.desk, round.snapshot, other) else return :out_of_date
  }

  rounds.visit_one(round, mail, person, (_, maildir, edit record) => {
    visit(round, maildir, edit record, person, none, is_resend: true)
  })
}

// The order of the steps lets a later run finish from wherever this one is killed. A letter is
// saved as sending or moving before its file moves, and a held file is kept until its letter's fate
// has been saved.
fn visit(
  round: Round,
  maildir: Maildir,
  edit record: Record,
  person: Person,
  remind_after: Days?,
  is_resend: Bool = false,
) -> Outcome {
  // Nothing is withdrawn or sent unless the latest plan said so, or a reminder is due.
  claim before Maildir.withdraw(_, taken) {
    last plan.next_step returned :withdraw(taken)
      or (is_resend and last plan.next_resend_step returned :withdraw(taken))
      or (last plan.next_step(past, found) returned :rest
        and last reminders.next_step(past, found) returned :replace(taken))
  }

  claim before send(_, _, _, _, base) {
    last plan.next_step returned :send(base)
      or (is_resend and last plan.next_resend_step returned :send(base))
      or (base is none
        and last plan.next_step(past, found) returned :rest
        and last reminders.next_step(past, found) returned :resend(_))
  }

  claim before send(sent_in, _, sent_from, sent_to, _) {
    identical(sent_in, maildir) and identical(sent_from, round.snapshot) and sent_to == person
  }

  claim before Maildir.withdraw(taken_from, _) { identical(taken_from, maildir) }
  claim before Maildir.discard(held_in, _) { identical(held_in, maildir) }
  claim send.calls.size <= 1

  // A resend, and nothing else, sends a fresh copy, which is whole and isn't a reminder.
  claim before send(_, _, _, _, base, kind, is_resent) {
    is_resent == is_resend and if is_resend { base is none and kind is none }
  }

  claim if succeeds and is_resend { send returned _ }
  claim if is_resend { reminders.next_step never called }

  // A letter is a reminder only if one was found to be due, by the days that were asked for.
  claim before send(_, _, _, _, _, kind) {
    if kind is not none {
      remind_after is not none
        and (reminders.next_step returned :replace(_)
          or last reminders.next_step returned :resend(_))
    }
  }

  claim before reminders.next_step(_, _, days, now) {
    (days is none or days == remind_after) and last Clock.now returned now
  }

  // The history says that a letter is moving before it's withdrawn, and has its fate before it's
  // discarded.
  claim before Maildir.withdraw(_, taken) {
    last Record.save(_, saved) returned _
      and every letter in saved.letters { letter.name != taken.letter or letter.fate is :moving }
  }

  claim before Maildir.discard(_, held) {
    last Maildir.find returned found
      and found.has(held)
      and last History.observe(_, found) returned past
      and last Record.save(_, saved) returned _
      and saved == past
  }

  // It succeeds only once the plan has nothing left to do, or its letter has gone out.
  claim if succeeds { last plan.next_step returned :rest or send returned _ }
  claim if succeeds and result is :unchanged | :overdue | :withdrawn { send never called }
  claim if succeeds and result is :unchanged { Maildir.withdraw never returned true }

  // Each plan comes from the latest listing, which waited for every letter that was expected.
  claim before Maildir.find(_, tag, awaited) {
    tag == round.snapshot.tag and last History.expected returned awaited
  }

  claim before History.observe(past, _) {
    last History.expected(asked) returned _ and asked == past
  }

  // Nothing is planned before that listing has been compared with what other visits saw.
  claim before History.observe(past, found, elsewhere) {
    last Notes.exchange(_, past, found) returned elsewhere
  }

  claim before plan.next_resend_step(past, found) {
    last Maildir.find returned found and last History.observe(_, found) returned past
  }

  claim before plan.next_step(past, found, versions, groups) {
    last Maildir.find returned found
      and last History.observe(_, found) returned past
      and identical(versions, round.snapshot.versions)
      and groups == person.groups
  }

  var has_withdrawn = false, needed_delivery = false
  var reminder: Reminder? = none
  for _ in 0..max_steps {
    invariant if reminder is not none {
      remind_after is not none and reminders.next_step returned :replace(_)
    }

    found = round.catch_up(maildir, edit record, :sender)
    for one in found {
      if one.state() is :held { maildir.discard(one) }
    }

    step = if is_resend {
      plan.next_resend_step(record.history, found)
    } else {
      plan.next_step(record.history, found, round.snapshot.versions, person.groups)
    }

    match step {
      :withdraw(stale) => {
        needed_delivery = true
        if withdraw(maildir, edit record, stale) { has_withdrawn = true }
      }
      :send(base) => {
        send(maildir, edit record, round.snapshot, person, base, reminder, is_resend)
        return if reminder is not none {
          :reminded
        } else if base is not none {
          :corrected
        } else if has_withdrawn {
          :swapped
        } else {
          :delivered
        }
      }
      :rest => {
        days = if needed_delivery { none } else { remind_after }
        match reminders.next_step(record.history, found, days, Clock.now()) {
          :replace(waiting) => {
            reminder = :of_unread
            if withdraw(maildir, edit record, waiting) { has_withdrawn = true }
          }
          :resend(deleted) => {
            send(
              maildir,
              edit record,
              round.snapshot,
              person,
              none,
              some(:of_deleted(deleted.name)),
            )
            return :reminded
          }
          :restart_count =>
            record.save(History { ..record.history, counted_from: record.history.letters.size })
          :ask_in_person => return :overdue
          :leave => return if has_withdrawn { :withdrawn } else { :unchanged }
        }
      }
    }
  }

  fail maildir.busy()
}

// Whether we win or lose, the next listing says what became of it.
fn withdraw(maildir: Maildir, edit record: Record, unread: Copy) -> Bool {
  proved require unread.state() is :unread

  save_fate(edit record, unread.letter, :moving)
  maildir.withdraw(unread)
}

fn send(
  maildir: Maildir,
  edit record: Record,
  snapshot: Snapshot,
  person: Person,
  base: Letter?,
  reminder: Reminder?,
  is_resent: Bool = false,
) {
  // The message is the newest version's, for this person's groups and address.
  claim before message.write(letter, corrected, versions, to, _) {
    letter.groups == person.groups
      and letter.version == snapshot.versions.size
      and identical(versions, snapshot.versions)
      and corrected == base
      and letter.corrects == base?.name
      and letter.reminder == reminder
      and letter.is_resent == is_resent
      and to == person.address
  }

  // That's what is put in the Maildir, under the letter's name.
  claim before Maildir.hold(held_in, name, contents) {
    identical(held_in, maildir)
      and last message.write(letter) returned text
      and letter.name == name
      and contents == text.bytes
  }

  // The reader can't see it until it's whole, and the history says what's in it.
  claim before Maildir.release(_, name) {
    Maildir.hold(_, name) returned _
      and last message.write(letter) returned _
      and last Record.save(_, saved) returned _
      and saved.letters == (old record).history.letters + [letter]
      and letter.fate is :sending
  }

  claim before Maildir.release(released_in, _) { identical(released_in, maildir) }
  claim if succeeds { Maildir.release returned _ }
  claim Maildir.release.calls.size <= 1

  now = Clock.now()
  letter = Letter {
    name: copies.letter_name(now, snapshot.tag, random_name()),
    version: snapshot.versions.size,
    groups: person.groups,
    corrects: base?.name,
    fate: :sending,
    reminder,
    is_resent,
  }

  maildir.hold(letter.name, message.write(letter, base, snapshot.versions, person.address, now))
  record.save(History { ..record.history, letters: record.history.letters + [letter] })
  maildir.release(letter.name)
  save_fate(edit record, letter.name, :unread)
}

fn save_fate(edit record: Record, letter: Str, fate: Fate) {
  claim if succeeds {
    record.history == (old record).history.with_fate(letter, fate)
  }

  record.save(record.history.with_fate(letter, fate))
}
