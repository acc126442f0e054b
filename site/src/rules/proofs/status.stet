// Why having no differences from a fresh certificate is the same as being true.
part of status

proof fn no_difference_is_truth(
  people: Roster,
  court: Calendar,
  paper: Paper,
  filed: Statement,
  fresh: Statement,
) {
  require filing_rules.is_true(people, court, paper, fresh)
  claim if differences.agree(filed, fresh) { filing_rules.is_true(people, court, paper, filed) }
}

proof fn truth_is_no_difference(
  people: Roster,
  court: Calendar,
  paper: Paper,
  signed: Certificate,
  filed: Statement,
  fresh: Statement,
) {
  require paper.filings.last() is some(latest) and latest.statement == filed
  require statement.is_certificate_of(people, court, paper, signed)
  require statement.has_lines_of(paper, signed, fresh.lines)
  require filing_rules.is_true(people, court, paper, fresh)
  claim if has_no_party_twice(people, paper) and filing_rules.is_true(people, court, paper, filed) {
    differences.agree(filed, fresh) and fresh.lines.all_distinct(line => line.party)
  }

  if not (has_no_party_twice(people, paper) and filing_rules.is_true(people, court, paper, filed)) {
    return
  }

  parties = signed.entries.map(entry => entry.party)
  prove parties.all_distinct(party => party.id)
  prove every at, entry in signed.entries {
    every line in filed.lines { line.party != entry.party.id or line == fresh.lines[at] }
  } by {
    if line.party == entry.party.id { true_line_is_cited(people, court, paper, entry, line) }
  }
}

// A line that's still true gives the copy that a fresh certificate cites, even if another ties.
proof fn true_line_is_cited(
  people: Roster,
  court: Calendar,
  paper: Paper,
  entry: Entry,
  line: Line,
) {
  require paper.filings.last() is some(latest)
    and latest.statement.lines.has(line)
    and latest.statement.lines.all_distinct(it => it.party)
  require rulebook.is_service(people, court, paper, entry.party, entry.service)
  require filing_rules.prefers_cited(people, paper, entry.party, entry.service.delivery)
  require filing_rules.is_true_line(people, court, paper, entry.party, line)
  claim filing_rules.was_sent_as(entry.service.delivery, line.sending)
  claim line.reply == entry.service.reply

  rulebook.reply_is_unique(people, court, paper, entry.party, entry.service, line.reply)
}

proof fn truth_tells_of_undelivered(people: Roster, paper: Paper, disclosures: [Disclosure]) {
  claim if filing_rules.are_true_disclosures(people, paper, disclosures) {
    every sent in paper.deliveries {
      if sent.undelivered_on is some(day) {
        disclosures.any(it => it.incident == :undelivered(sent.sending(), day))
      }
    }
  }

  if not filing_rules.are_true_disclosures(people, paper, disclosures) { return }
  prove every sent in paper.deliveries {
    if sent.undelivered_on is some(day) {
      disclosures.any(it => it.incident == :undelivered(sent.sending(), day))
    }
  } by {
    if sent.undelivered_on is some(day) {
      incident = Incident.undelivered(sent.sending(), day)
      prove filing_rules.befell(people, paper, sent, incident)
      prove paper.deliveries.count(it => filing_rules.befell(people, paper, it, incident)) > 0
      prove disclosures.count(it => it.incident == incident) > 0
    }
  }
}
