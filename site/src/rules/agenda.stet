// Every reply deadline in a case.
import time { Date }
import ./case_file { Case }
import ./paper { PaperId }
import ./roster { PartyId }
import ./service

pub data Deadline { day: Date, paper: PaperId, title: Text, party: PartyId, name: Text }

pub fn deadlines(case: Case) -> List<Deadline> {
  var found = List<Deadline>()
  for paper in case.papers {
    for party in case.people.parties {
      served = service.service_on(case.people, case.court, paper, party) else continue
      :due(day) = served.reply else continue
      found.push(Deadline {
        day,
        paper: paper.id,
        title: paper.title,
        party: party.id,
        name: party.contact.name,
      })
    }
  }

  found
}

pub fn count_off_calendar(case: Case) -> Int {
  case.papers.sum(paper => case.people.parties.count(party => {
    service.service_on(case.people, case.court, paper, party)?.reply == :off_calendar
  }))
}
