// Brings each person's Maildir up to the newest version of a notice.
//
// The order of a turn's steps lets a later run finish from wherever this one is killed. A letter is
// saved as sending or moving before its file moves, and a held file is kept until its letter's fate
// has been saved.
import io
import ./copies { Copy }
import ./history { Fate, History, Letter, Reminder }
import ./maildir { Maildir }
import ./message
import ./office { Office, Snapshot, random_name }
import ./plan
import ./records { Record }
import ./reminders { Days }
import ./rounds { Round, Visit }
import ./staff { Person }

// A reader who never stops renaming a letter mustn't hold a sender up for good.
const max_steps = 100

pub type Outcome =
  | delivered  // they got the whole notice
  | swapped    // they got it in place of an unread letter
  | corrected  // they got a correction, perhaps in place of an unread one
  | reminded   // they got a reminder, perhaps in place of an unread letter
  | withdrawn  // they no longer need their unread letter
  | unchanged
  | overdue  // they're due a fourth reminder, which a summary counts as unchanged

pub data Summary {
  version: Int,
  outcomes: Map<Text, Outcome>,  // by person
  failures: Map<Text, Text>,
  overdue: List<Text>,  // in the staff list's order
}

// If the notice or the staff list changes on the way, this starts again, which does nothing to
// those who are up to date. With `remind_after`, it also reminds those who are due.
pub fn deliver(desk: Office, mail: io.Folder, name: Str, remind_after: Days? = none) -> Summary {
  // Each person is visited in their own Maildir, with their own history.
  claim before bring_up_to_date(_, maildir, record, person) {
    (any Maildir.open(_, folder) returned opened {
      folder == person.folder and identical(opened, maildir)
    })
      and any records.take_turn(_, _, whose) returned some(turn) {
        whose == person and identical(turn, record)
      }
  }

  // Nobody is reminded sooner than was asked for.
  claim before bring_up_to_date(_, _, _, _, days) { days is none or days == remind_after }

  // It ends only after a round that reached everyone in time, and hides no failure from that round.
  claim if succeeds {
    last rounds.visit_everyone<Outcome> returned visits
      and not visits.has(:out_of_date)
      and result.failures.is_empty() == visits.all(visited => visited is :done(_))
  }

  var tally = Tally {}, has_gone_back = false
  loop {
    round = Round.begin(desk, name)
    visits = rounds.visit_everyone(round, mail, (person, maildir, edit record) => {
      days = if tally.served.has(person.name) { none } else { remind_after }
      bring_up_to_date(round, maildir, edit record, person, days)
    })

    tally.add(round.snapshot.people, visits)
    if visits.has(:out_of_date) { continue }

    // Someone whose letter was withdrawn on another's turn may need one in its place. One more
    // round sees to that, and a reader who keeps planting letters can't force a third.
    if has_gone_back or not round.notes.has_new_withdrawals() {
      return summarize(tally, round.snapshot, visits)
    }

    has_gone_back = true
  }
}

// What a delivery's rounds have done so far.
data Tally {
  outcomes: Map<Text, Outcome> = Map(),  // by person; a later `unchanged` doesn't replace one
  served: Set<Text> = Set(),  // their mail was changed, or may have been, so they aren't reminded
}

fn Tally.add(edit self, people: [Person], visits: [Visit<Outcome>]) {
  for index, person in people {
    match visits[index] {
      :done(:unchanged | :overdue) => _ = @outcomes.get_or_insert(person.name, :unchanged)
      :done(outcome) => {
        @outcomes[person.name] = outcome
        _ = @served.add(person.name)
      }
      :failed(_) => _ = @served.add(person.name)
      :out_of_date => {}
    }
  }
}

// Only the last round says who has failed, and who's overdue.
fn summarize(take tally: Tally, snapshot: Snapshot, last_visits: [Visit<Outcome>]) -> Summary {
  var failures = Map<Text, Text>(), overdue = List<Text>()
  for index, person in snapshot.people {
    invariant failures.is_empty() == every done in 0..index { last_visits[done] is not :failed(_) }

    if last_visits[index] is :failed(why) { failures[person.name] = why }
    if last_visits[index] is :done(:overdue) { overdue.push(person.name) }
  }

  Summary { version: snapshot.versions.size, outcomes: take tally.outcomes, failures, overdue }
}

// Sends one person a fresh copy of the whole notice, unless the round is out of date.
pub fn resend(round: Round, mail: io.Folder, person: Person) -> Visit<()> {
  // The only Maildir that's opened is this person's, and it's visited with their own history.
  claim before Maildir.open(_, folder) { folder == person.folder }
  claim before give_fresh_copy(visited_from, maildir, record, visited) {
    visited == person
      and identical(visited_from, round)
      and (any Maildir.open returned opened { identical(opened, maildir) })
      and any records.take_turn(_, _, whose) returned some(turn) {
        whose == person and identical(turn, record)
      }
  }

  claim give_fresh_copy.calls.size <= 1
  claim if succeeds { (result is :done(_)) == (give_fresh_copy returned _) }
  claim if succeeds and result is :out_of_date { give_fresh_copy never called }

  // Whoever had this Maildir may have a letter in it, which is about to be withdrawn. A turn notes
  // that they've moved, as it would on any other run.
  for other in records.displaced_by(round.desk, round.snapshot, person) {
    _turn = records.take_turn(round.desk, round.snapshot, other) else return :out_of_date
  }

  rounds.visit_one(round, mail, person, (_, maildir, edit record) => {
    give_fresh_copy(round, maildir, edit record, person)
  })
}

// Whether these are the latest listing, and the history that has just observed it.
spec fn are_latest(past: History, found: List<Copy>) -> Bool {
  last Maildir.find returned found and last History.observe(_, found) returned past
}

// One person's turn in a delivery. They're reminded only if they need nothing else.
fn bring_up_to_date(
  round: Round,
  maildir: Maildir,
  edit record: Record,
  person: Person,
  remind_after: Days?,
) -> Outcome {
  // Nothing is withdrawn or sent unless the latest plan said so, or a reminder is due.
  claim before Maildir.withdraw(taken_from, taken) {
    identical(taken_from, maildir)
      and (last plan.next_step returned :withdraw(taken)
        or (last plan.next_step(past, found) returned :rest
          and last reminders.next_step(past, found) returned :replace(taken)))
  }

  claim before send(_, _, _, _, base) {
    last plan.next_step returned :send(base)
      or (base is none
        and last plan.next_step(past, found) returned :rest
        and last reminders.next_step(past, found) returned :send_whole(_))
  }

  // It changes only this Maildir, and sends at most one letter, which is never a fresh copy.
  claim before send(sent_in, _, sent_from, sent_to, _, _, is_resent) {
    identical(sent_in, maildir)
      and identical(sent_from, round.snapshot)
      and sent_to == person
      and not is_resent
  }

  claim before Maildir.discard(held_in, _) { identical(held_in, maildir) }
  claim send.calls.size <= 1

  // A letter is a reminder only if one was found to be due, by the days that were asked for.
  claim before send(_, _, _, _, _, kind) {
    if kind is not none {
      remind_after is not none
        and (reminders.next_step returned :replace(_)
          or last reminders.next_step returned :send_whole(_))
    }
  }

  claim before reminders.next_step(_, _, days, now) {
    (days is none or days == remind_after) and last Clock.now returned now
  }

  // It succeeds only once the plan has nothing left to do, or its letter has gone out.
  claim if succeeds { last plan.next_step returned :rest or send returned _ }
  claim if succeeds and result is :unchanged | :overdue | :withdrawn { send never called }
  claim if succeeds and result is :unchanged { Maildir.withdraw never returned true }

  // Each plan comes from the latest listing of this round's notice.
  claim before Round.catch_up(listed_in, _) { identical(listed_in, round) }
  claim before plan.next_step(past, found, versions, groups) {
    are_latest(past, found)
      and identical(versions, round.snapshot.versions)
      and groups == person.groups
  }

  var has_withdrawn = false, needed_delivery = false
  var reminder: Reminder? = none
  for _ in 0..max_steps {
    invariant if reminder is not none {
      remind_after is not none and reminders.next_step returned :replace(_)
    }

    found = list_and_tidy(round, maildir, edit record)
    match plan.next_step(record.history, found, round.snapshot.versions, person.groups) {
      :withdraw(stale) => {
        needed_delivery = true
        if withdraw(maildir, edit record, stale) { has_withdrawn = true }
      }
      :send(base) => {
        send(maildir, edit record, round.snapshot, person, base, reminder)
        return outcome_of_sending(reminder is not none, base is not none, has_withdrawn)
      }
      :rest => {
        days = if needed_delivery { none } else { remind_after }
        match reminders.next_step(record.history, found, days, Clock.now()) {
          :replace(waiting) => {
            reminder = :of_unread
            if withdraw(maildir, edit record, waiting) { has_withdrawn = true }
          }
          :send_whole(deleted) => {
            reminder = :of_deleted(deleted.name)
            send(maildir, edit record, round.snapshot, person, none, reminder)
            return :reminded
          }
          :restart_count =>
            record.save(History { ..record.history, counted_from: record.history.letters.size })
          :ask_in_person => return :overdue
          :leave => return if has_withdrawn { :withdrawn } else { :unchanged }
        }
      }
    }
  }

  fail maildir.busy()
}

table outcome_of_sending(is_reminder: Bool, is_correction: Bool, has_withdrawn: Bool) -> Outcome {
  true  | _     | _     => :reminded
  false | true  | _     => :corrected
  false | false | true  => :swapped
  false | false | false => :delivered
}

// One person's turn in a resend.
fn give_fresh_copy(round: Round, maildir: Maildir, edit record: Record, person: Person) {
  // Nothing is withdrawn or sent unless the latest plan said so, and only in this Maildir.
  claim before Maildir.withdraw(taken_from, taken) {
    identical(taken_from, maildir) and last plan.next_resend_step returned :withdraw(taken)
  }

  claim before send(sent_in, _, sent_from, sent_to, _) {
    last plan.next_resend_step returned :send
      and identical(sent_in, maildir)
      and identical(sent_from, round.snapshot)
      and sent_to == person
  }

  claim before Maildir.discard(held_in, _) { identical(held_in, maildir) }

  // It succeeds only once it has sent one fresh copy, which is whole and isn't a reminder.
  claim before send(_, _, _, _, base, kind, is_resent) {
    is_resent and base is none and kind is none
  }

  claim send.calls.size <= 1
  claim if succeeds { send returned _ }
  claim reminders.next_step never called

  // Each plan comes from the latest listing of this round's notice.
  claim before Round.catch_up(listed_in, _) { identical(listed_in, round) }
  claim before plan.next_resend_step(past, found) { are_latest(past, found) }

  for _ in 0..max_steps {
    found = list_and_tidy(round, maildir, edit record)
    match plan.next_resend_step(record.history, found) {
      :withdraw(stale) => _ = withdraw(maildir, edit record, stale)
      :send =>
        return send(maildir, edit record, round.snapshot, person, none, none, is_resent: true)
    }
  }

  fail maildir.busy()
}

// Lists the Maildir, and deletes the letters that are held in tmp/.
fn list_and_tidy(round: Round, maildir: Maildir, edit record: Record) -> List<Copy> {
  // The history has a letter's fate before its file is discarded.
  claim before Maildir.discard(_, held) {
    last Maildir.find returned found
      and found.has(held)
      and last History.observe(_, found) returned past
      and last Record.save(_, saved) returned _
      and saved == past
  }

  found = round.catch_up(maildir, edit record, :sender)
  for one in found {
    if one.state() is :held { maildir.discard(one) }
  }

  found
}

// Whether we win or lose, the next listing says what became of it.
fn withdraw(maildir: Maildir, edit record: Record, unread: Copy) -> Bool {
  proved require unread.state() is :unread

  // The history says that a letter is moving before it's withdrawn.
  claim before Maildir.withdraw(_, taken) {
    last Record.save(_, saved) returned _
      and every letter in saved.letters { letter.name != taken.letter or letter.fate is :moving }
  }

  save_fate(edit record, unread.letter, :moving)
  maildir.withdraw(unread)
}

fn send(
  maildir: Maildir,
  edit record: Record,
  snapshot: Snapshot,
  person: Person,
  base: Letter?,
  reminder: Reminder?,
  is_resent: Bool = false,
) {
  // The message is the newest version's, for this person's groups and address.
  claim before message.write(letter, corrected, versions, to, _) {
    letter.groups == person.groups
      and letter.version == snapshot.versions.size
      and identical(versions, snapshot.versions)
      and corrected == base
      and letter.corrects == base?.name
      and letter.reminder == reminder
      and letter.is_resent == is_resent
      and to == person.address
  }

  // That's what is put in the Maildir, under the letter's name.
  claim before Maildir.hold(held_in, name, contents) {
    identical(held_in, maildir)
      and last message.write(letter) returned text
      and letter.name == name
      and contents == text.bytes
  }

  // The reader can't see it until it's whole, and the history says what's in it.
  claim before Maildir.release(_, name) {
    Maildir.hold(_, name) returned _
      and last message.write(letter) returned _
      and last Record.save(_, saved) returned _
      and saved.letters == (old record).history.letters + [letter]
      and letter.fate is :sending
  }

  claim before Maildir.release(released_in, _) { identical(released_in, maildir) }
  claim if succeeds { Maildir.release returned _ }
  claim Maildir.release.calls.size <= 1

  now = Clock.now()
  letter = Letter {
    name: copies.letter_name(now, snapshot.tag, random_name()),
    version: snapshot.versions.size,
    groups: person.groups,
    corrects: base?.name,
    fate: :sending,
    reminder,
    is_resent,
  }

  maildir.hold(letter.name, message.write(letter, base, snapshot.versions, person.address, now))
  record.save(History { ..record.history, letters: record.history.letters + [letter] })
  maildir.release(letter.name)
  save_fate(edit record, letter.name, :unread)
}

fn save_fate(edit record: Record, letter: Str, fate: Fate) {
  claim if succeeds {
    record.history == (old record).history.with_fate(letter, fate)
  }

  record.save(record.history.with_fate(letter, fate))
}
