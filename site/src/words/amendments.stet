// What an amended certificate is called, and its differences from the last, old beside new.
import ../rules/dates
import ../rules/differences { Aspect, Difference }
import ../rules/filing { Filing, Incident, Line, Name }
import ../rules/roster { PartyId, Person, Roster }
import ./names

// The heading of a certificate that follows this many others.
pub fn heading(earlier: Size) -> Text {
  if earlier == 0 { return "Certificate of Service" }
  "{ordinal(earlier)} Amended Certificate of Service"
}

const first_nineteen: [Str; 19] = [
  "First", "Second", "Third", "Fourth", "Fifth", "Sixth", "Seventh", "Eighth", "Ninth", "Tenth",
  "Eleventh", "Twelfth", "Thirteenth", "Fourteenth", "Fifteenth", "Sixteenth", "Seventeenth",
  "Eighteenth", "Nineteenth",
]

fn ordinal(number: Size) -> Text {
  if first_nineteen.get(number - 1) is some(word) { return word }
  if number % 100 is 11..=13 { return "{number}th" }
  "{number}{["th", "st", "nd", "rd"].get(number % 10) else "th"}"
}

expect [1, 2, 19, 20, 21, 22, 23, 24, 111].map(it => ordinal(it)).join(" ")
  == "First Second Nineteenth 20th 21st 22nd 23rd 24th 111th"

pub data Comparison { subject: Text, was: Text, now: Text }

pub fn Comparison.sentence(self) -> Text { "{@subject}. Was: {@was}. Now: {@now}." }

// The old side calls people what the filing called them.
pub fn comparisons(people: Roster, filed: Filing, found: [Difference]) -> List<Comparison> {
  current = names.everyone(people) + filed.names
  found.map(difference => compare(difference, filed.names, current))
}

fn compare(difference: Difference, earlier: [Name], current: [Name]) -> Comparison {
  (subject, was, now): (Text, Text, Text) = match difference {
    :title(before, after) => ("Title of the paper", before, after)
    :dated(before, after) => ("Date of the paper", dates.long(before), dates.long(after))
    :filers(before, after) => ("Filed by", parties(earlier, before), parties(current, after))
    :no_longer_owed(id) => (name(current, :party(id)), "Owed a copy", "Not owed a copy")
    :newly_owed(id) => (name(current, :party(id)), "Not owed a copy", "Owed a copy")
    :service(aspect, before, after) => (
      "{name(current, :party(after.party))}, {aspect.label}",
      detail(earlier, aspect, before),
      detail(current, aspect, after),
    )
    :disclosure(before, after) => (
      if before is some(:leak(_)) or after is some(:leak(_)) {
        "Sealed material sent in error"
      } else {
        "Undelivered copy"
      },
      account(earlier, before),
      account(current, after),
    )
  }

  Comparison { subject, was, now }
}

fn detail(known: [Name], aspect: Aspect, line: Line) -> Text {
  match aspect {
    :recipient => name(known, line.sending.to)
    :method => line.sending.method.label
    :day => dates.long(line.sending.day)
    :address => line.sending.address
    :sealed => if line.sealed.is_empty() { "None" } else { names.list(line.sealed) }
    :deadline => match line.reply {
      :due(day) => "{dates.weekday_name(day)}, {dates.long(day)}"
      :not_needed => "No reply required"
      :off_calendar => "Outside the calendar supplied"
    }
  }
}

fn account(known: [Name], incident: Incident?) -> Text {
  disclosed = incident else return "Not disclosed"
  match disclosed {
    :leak(leak) => {
      reader = match leak.reader {
        :recipient(person) => name(known, person)
        :stranger(address) => address
      }

      "{names.list(leak.sealed)} went to {reader} on {dates.long(leak.sent_on)}, and that was returned or destroyed on {dates.long(leak.retrieved_on)}"
    }
    :undelivered(sent, back) => "Sent to {name(known, sent.to)} {sent.method.phrase} on {dates.long(sent.day)}, at {sent.address}, and came back on {dates.long(back)}"
  }
}

fn parties(known: [Name], ids: [PartyId]) -> Text {
  names.list(ids.map(id => name(known, :party(id))))
}

// Only a filing that was edited by hand can lack a name.
fn name(known: [Name], person: Person) -> Text {
  known.first_where(it => it.person == person)?.name else "Someone unnamed"
}
