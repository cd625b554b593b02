// Decides whether to remind one person of a notice. It touches no file.
import ./copies { Copy }
import ./history { History, Letter }
import ./plan

// How long someone is left in peace after a letter.
pub type Days = Int where 0 <= it <= 365, "must be a whole number from 0 to 365"

const max_reminders = 3

// A name gives only the second, and the letter may be from the very end of it.
fn is_recent(letter: Letter, days: Days, now: Moment) -> Bool {
  if days == 0 { return false }
  sent = copies.second_of(letter.name) else return true
  sent >= now.seconds() - days * 86_400
}

pub type Step =
  | replace(Copy)  // withdraw this, and send what the plan then asks for as a reminder
  | send_whole(deleted: Letter)  // send the whole notice as a reminder
  | ask_in_person  // they're due a reminder, but have had their last
  | restart_count  // their unread letter was withdrawn as no longer needed
  | leave

// `past` has to have observed `found`, and the plan has to be at rest. With no `remind_after`,
// nobody is due.
pub fn next_step(past: History, found: [Copy], remind_after: Days?, now: Moment) -> Step {
  // Only a letter that's waiting is withdrawn.
  claim if result is :replace(taken) { found.has(taken) and plan.is_waiting(taken, found, past) }

  // The whole notice goes again only to someone who deleted their last letter, and has no other.
  claim if result is :send_whole(last) {
    plan.last_read(past) == last
      and last.fate is :deleted
      and every one in found { not plan.is_waiting(one, found, past) }
  }

  // Nobody is chased unasked, or within those days of any letter that reached them.
  claim if result is :replace(_) | :send_whole(_) | :ask_in_person {
    remind_after is some(days) and every letter in past.letters {
      days == 0
        or letter.fate is :sending | :unsent
        or (copies.second_of(letter.name) is some(sent)
          and (sent + 1) * 1000 + days * 24 * 60 * 60 * 1000 <= now.ms())
    }
  }

  // Nobody is chased who opened their last letter and has none waiting.
  claim if result is :replace(_) | :send_whole(_) | :ask_in_person {
    (any one in found { plan.is_waiting(one, found, past) })
      or plan.last_read(past)?.fate == :deleted
  }

  // Nobody who's due is passed over.
  claim if result is :leave
      and remind_after is some(days)
      and ((any one in found { plan.is_waiting(one, found, past) })
        or plan.last_read(past)?.fate == :deleted) {
    days > 0 and any letter in past.letters {
      letter.fate is not (:sending | :unsent) and match copies.second_of(letter.name) {
        none => true
        some(sent) => (sent + 1) * 1000 + days * 24 * 60 * 60 * 1000 > now.ms()
      }
    }
  }

  // Nobody gets a fourth reminder, and nobody is given up on before their third.
  claim if result is :replace(_) | :send_whole(_) { past.reminder_count() < 3 }
  claim if result is :ask_in_person { past.reminder_count() >= 3 }

  // The count goes on while a letter is waiting, or if the last to arrive was deleted.
  claim if result is :restart_count {
    (every one in found { not plan.is_waiting(one, found, past) })
      and past.letters.last_where(letter => letter.has_arrived())?.fate == :withdrawn
  }

  count = past.reminder_count()
  if count == 0 and remind_after is none { return :leave }

  // This goes by the history, and not by what this run did, in case the run that did it was killed.
  waiting = found.first_where(one => plan.is_waiting(one, found, past))
  latest = past.letters.last_where(letter => letter.has_arrived())
  if count > 0 and waiting is none and latest?.fate == :withdrawn { return :restart_count }

  days = remind_after else return :leave
  if past.letters.any(letter => letter.has_arrived() and is_recent(letter, days, now)) {
    return :leave
  }

  due: Step = if waiting is some(unread) {
    :replace(unread)
  } else if plan.last_read(past) is some(last) and last.fate is :deleted {
    :send_whole(last)
  } else {
    return :leave
  }

  if count < max_reminders { due } else { :ask_in_person }
}
