// Decides whether to remind one person of a notice. It touches no file.
import ./copies { Copy }
import ./history { History, Letter }
import ./plan

// How long someone is left in peace after a letter.
pub type Days = Int where 0 <= it <= 365, "must be a whole number from 0 to 365"

// A name gives only the second, and the letter may be from the very end of it.
fn is_recent(letter: Letter, days: Days, now: Moment) -> Bool {
  if days == 0 { return false }
  sent = copies.second_of(letter.name) else return true
  sent >= now.seconds() - days * 86_400
}

pub type Step =
  | replace(Copy)            // withdraw this, and send what the plan then asks for as a reminder
  | resend(deleted: Letter)  // send the whole notice as a reminder
  | leave

// `past` has to have observed `found`, and the plan has to be at rest.
pub fn next_step(past: History, found: [Copy], days: Days, now: Moment) -> Step {
  // Only a letter that's waiting is withdrawn.
  claim if result is :replace(taken) { found.has(taken) and plan.is_waiting(taken, found, past) }

  // The whole notice goes again only to someone who deleted their last letter, and has no other.
  claim if result is :resend(last) {
    plan.last_read(past) == last
      and last.fate is :deleted
      and every one in found { not plan.is_waiting(one, found, past) }
  }

  // Nobody is chased within `days` of any letter that reached them, whatever became of it.
  claim if result is not :leave and days > 0 {
    every letter in past.letters {
      letter.fate is :sending | :unsent
        or (copies.second_of(letter.name) is some(sent)
          and (sent + 1) * 1000 + days * 24 * 60 * 60 * 1000 <= now.ms())
    }
  }

  if past.letters.any(letter => letter.has_arrived() and is_recent(letter, days, now)) {
    return :leave
  }

  if found.first_where(one => plan.is_waiting(one, found, past)) is some(waiting) {
    return :replace(waiting)
  }

  if plan.last_read(past) is some(last) and last.fate is :deleted { :resend(last) } else { :leave }
}
