// More time to reply, by agreement between counsel.
import time { Date }
import ./calendar { Calendar }
import ./paper { PaperId }
import ./roster { PartyId }
import ./rulebook
import ./service { Reply }

// One party's reply to one paper.
pub data ReplyId { paper: PaperId, party: PartyId }

// The day that was agreed for each reply. These aren't kept on the papers, since a certificate is
// worked out from its paper and mustn't depend on them.
pub type Extensions = Map<ReplyId, Date>

// Whether the agreed day gives more time than the court's rules do.
pub fn has_effect(ordinary: Reply, agreed: Date?) -> Bool {
  claim result == rulebook.is_extended(ordinary, agreed)

  ordinary is :due(due) and agreed is some(day) and due < day
}

// When the reply is due, given the court's own answer and any day that was agreed.
pub fn applied(court: Calendar, ordinary: Reply, agreed: Date?) -> Reply {
  claim every reply: Reply {
    rulebook.is_reply_as_extended(court, ordinary, agreed, reply) == (reply == result)
  }

  // Nobody loses time by an extension, or gets a deadline from one alone.
  claim if result is :due(day) { ordinary is :due(due) and due <= day }

  // Nobody is told to reply on a day when the doors are shut, whatever was agreed.
  claim if result is :due(day) and result != ordinary { court.is_open(day) }

  // A later day on which the court is open is taken just as it was agreed.
  claim if ordinary is :due(due) and agreed is some(day) and due < day and court.is_open(day) {
    result == :due(day)
  }

  day = agreed else return ordinary
  if not has_effect(ordinary, day) { return ordinary }
  :due(court.first_open_day(day) else return :off_calendar)
}
