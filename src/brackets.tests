// Phrases that are put together from words and brackets, so that it's known which hold a group.
import random
import server/scenarios
import ./main
import ./workplace { errata, hire, unread_of, write_draft }

table Word    | text: Str      | group: Str? {
  plain       | "managers"     | "managers"
  capitals    | "ManaGERS"     | "managers"
  stopped     | "Managers..."  | "managers"
  possessive  | "managers'"    | "managers"
  quoted      | "“managers”"   | "managers"
  listed      | "a/managers,b" | "managers"
  punctuated  | "Shop-2_b.UK." | "shop-2_b.uk"
  negated     | "non-managers" | none
  singular    | "manager"      | none
  numbered    | "managers2"    | none
  underscored | "_managers"    | none
  dotted      | ".managers"    | none
  extended    | "managers.txt" | none
  accented    | "managersé"    | none
  partial     | "shop"         | none
  less_than   | "a < b"        | none
}

table Pair   | open: Str | close: Str | matters_in_heading: Bool | matters_in_text: Bool {
  round      | "("       | ")"        | true                     | false
  curly      | "\{"      | "}"        | true                     | false
  angle      | "<"       | ">"        | true                     | false
  wide_round | "（"      | "）"       | true                     | false
  square     | "["       | "]"        | false                    | true
  remarked   | "["       | "] (sic)"  | false                    | true
  link       | "["       | "](url)"   | false                    | false
  bold       | "**"      | "**"       | false                    | false
}

type Place = heading | restricted_heading | text | restricted_text

// `groups` has each one that's in brackets that matter, with how many lines come before it.
data Phrase { text: Text = "", groups: List<(Int, Text)> = [] }

fn Phrase.add(edit self, edit rng: random.Rng, is_heading: Bool, is_inside: Bool, depth: Int) {
  for index in 0..=rng.below(3) {
    if index > 0 {
      @text.add(if is_heading or rng.below(4) > 0 { " " } else { " and\n" })
    }

    if depth == 0 or rng.below(2) == 0 {
      word = Word.all[rng.below(Word.all.size)]
      if word is :less_than and depth < 3 { continue }  // It would take another's closing bracket.
      if is_inside and word.group is some(group) { @groups.push((@text.count("\n"), group)) }
      @text.add(word.text)
    } else {
      pairs = Pair.all.filter(pair => not is_heading or pair.open != "[")
      pair = pairs[rng.below(pairs.size)]
      matters = if is_heading { pair.matters_in_heading } else { pair.matters_in_text }
      @text.add(pair.open)
      @add(edit rng, is_heading, is_inside or matters, depth - 1)
      @text.add(pair.close)
    }
  }
}

test "a notice is refused exactly when a group is in brackets that restrict nothing" (seed: u32)
    with scenarios {
  set_time_limit(120s)
  scenarios.run(main.main, autostart: false, () => {
    hire([("ann", "managers"), ("bo", "depot shop-2_b.uk")])
    var rng = random.new(seed)
    for place in Place.all {
      var phrase = Phrase {}
      phrase.add(edit rng, place is :heading | :restricted_heading, false, 3)
      (section, first_line) = match place {
        :heading => ("## Pay {phrase.text}\nText.", 6)
        :restricted_heading => ("## Pay {phrase.text} [depot]\nText.", 6)
        :text => ("## Pay\n{phrase.text} too.", 7)
        :restricted_text => ("## Pay [depot]\n{phrase.text} too.", 7)
      }

      had = unread_of("bo")
      write_draft("draft", "## Days\n20\n{section}\n")
      ran = errata("send draft")
      if place is not :restricted_heading and phrase.groups.first() is some((lines, group)) {
        expect (ran.exit_code, ran.stdout) == (2, "") and unread_of("bo") == had
        expect ran.stderr.contains("line {first_line + lines}: ")
          and ran.stderr.contains(" {group})")
      } else {
        expect (ran.exit_code, ran.stderr) == (0, "")
      }
    }
  })
}
