// More time to reply, by agreement between counsel.
import time { Date }
import ./paper { PaperId }
import ./roster { PartyId }

// One party's reply to one paper.
pub data ReplyId { paper: PaperId, party: PartyId }

// The day that was agreed for each reply. These aren't kept on the papers, since a certificate is
// worked out from its paper and mustn't depend on them.
pub type Extensions = Map<ReplyId, Date>
