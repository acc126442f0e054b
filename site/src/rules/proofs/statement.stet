// Why a disclosure for each leak and each undelivered copy tells of every incident, and only once.
part of statement

proof fn each_is_told_once(
  people: Roster,
  paper: Paper,
  signed: Certificate,
  leaks: [Disclosure],
  others: [Disclosure],
  incident: Incident,
) {
  require discloses_all(people, paper, signed)
  require leaks.size == signed.disclosures.size and others.size == signed.undelivered.size
  require every at, sent in signed.disclosures {
    (leaks[at].incident == incident)
      == (incident is :leak(_) and filing_rules.befell(people, paper, sent, incident))
  }

  require every at, sent in signed.undelivered {
    (others[at].incident == incident)
      == (incident is not :leak(_) and filing_rules.befell(people, paper, sent, incident))
  }

  claim leaks.count(it => it.incident == incident) + others.count(it => it.incident == incident)
    == paper.deliveries.count(sent => filing_rules.befell(people, paper, sent, incident))

  if incident is :leak(_) {
    counts_match(
      leaks,
      signed.disclosures,
      it => it.incident == incident,
      sent => filing_rules.befell(people, paper, sent, incident),
    )
  } else {
    counts_match(
      others,
      signed.undelivered,
      it => it.incident == incident,
      sent => filing_rules.befell(people, paper, sent, incident),
    )
  }
}

proof fn counts_match(
  told: [Disclosure],
  sent: [Delivery],
  tells: fn(Disclosure) -> Bool,
  befell: fn(Delivery) -> Bool,
) {
  require told.size == sent.size and every at, it in sent { tells(told[at]) == befell(it) }
  claim told.count(tells) == sent.count(befell)

  if told.size > 0 {
    counts_match(told[..told.size - 1], sent[..sent.size - 1], tells, befell)
  }
}
