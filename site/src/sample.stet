// The case that a first visit opens on. Its newest paper has three mistakes: a missed party, a copy
// to a former lawyer, and a sealed attachment that went to someone who isn't cleared.
import ./rules/case_file { Caption, Case }
import ./rules/dates { date }
import ./rules/holidays
import ./rules/paper { Attachment, AttachmentId, Delivery, DeliveryId, Method, Paper, PaperId }
import ./rules/plan
import ./rules/roster {
  Consent, Contact, Engagement, Lawyer, LawyerId, Party, PartyId, Period, Person, Roster,
}

const marlow = PartyId(1)
const tidewater = PartyId(2)
const okafor = PartyId(3)
const dunmore = PartyId(4)
const brightline = PartyId(5)
const lindqvist = PartyId(6)
const whitfield = LawyerId(1)
const raman = LawyerId(2)
const voss = LawyerId(3)
const park = LawyerId(4)
const exhibit_c = AttachmentId(1)

pub fn sample_case() -> Case {
  Case {
    caption: Caption {
      title: "Marlow Orchards v. Tidewater Cold Storage",
      number: "26-CV-0418",
      court_name: "District Court of Alder County",
      signer: "Sam Ortega",
    },
    people: people(),
    court: holidays.supplied_calendar(),
    papers: [request_for_documents(), opposition(), motion_to_compel()],
  }
}

fn people() -> Roster { Roster { parties: parties(), lawyers: lawyers() } }

fn parties() -> List<Party> {
  [
    Party {
      id: marlow,
      contact: Contact { name: "Marlow Orchards", address: "1 Pippin Road, Eastbank" },
      role: :plaintiff,
      in_case: since("2026-03-02"),
      engagements: [Engagement { lawyer: whitfield, period: since("2026-03-02") }],
    },
    Party {
      id: tidewater,
      contact: Contact { name: "Tidewater Cold Storage", address: "Pier 9, Port Alder" },
      role: :defendant,
      in_case: since("2026-03-02"),
      engagements: [Engagement { lawyer: raman, period: since("2026-03-20") }],
    },
    Party {
      id: okafor,
      contact: Contact { name: "Glenn Okafor", address: "52 Heron Lane, Port Alder" },
      role: :defendant,
      in_case: since("2026-03-02"),
      engagements: [
        Engagement { lawyer: raman, period: between("2026-03-20", "2026-12-30") },
        Engagement { lawyer: voss, period: since("2026-12-31") },
      ],
    },
    Party {
      id: dunmore,
      contact: Contact { name: "Roy Dunmore", address: "8 Quarry Hill, Eastbank" },
      role: :defendant,
      in_case: between("2026-03-02", "2026-10-30"),
    },
    Party {
      id: brightline,
      contact: Contact { name: "Brightline Refrigeration", address: "700 Foundry Way, Millbrook" },
      role: :third_party,
      in_case: since("2026-08-10"),
      engagements: [Engagement { lawyer: park, period: since("2026-08-24") }],
    },
    Party {
      id: lindqvist,
      contact: Contact { name: "Hattie Lindqvist", address: "3 Cider Mill Lane, Eastbank" },
      role: :intervenor,
      in_case: since("2026-11-30"),
    },
  ]
}

fn lawyers() -> List<Lawyer> {
  [
    lawyer(
      whitfield,
      "Nora Whitfield",
      "Whitfield & Abara",
      "210 Court Street, Port Alder",
      Consent { email: "nora@whitfield.example", period: since("2026-03-02") },
    ),
    lawyer(raman, "Priya Raman", "Raman Cole LLP", "44 Harbor Square, Port Alder", Consent {
      email: "praman@ramancole.example",
      period: since("2026-03-20"),
    }),
    lawyer(voss, "Daniel Voss", "Voss Law Office", "17 Linden Row, Millbrook", Consent {
      email: "dan@vosslaw.example",
      period: since("2027-01-04"),
    }),
    lawyer(park, "Celia Park", "Park & Yoon", "905 Union Avenue, Millbrook", Consent {
      email: "cpark@parkyoon.example",
      period: between("2026-08-24", "2026-12-18"),
    }),
  ]
}

fn request_for_documents() -> Paper {
  Paper {
    id: PaperId(1),
    title: "Second Request for Documents",
    kind: :discovery,
    dated: date("2026-11-23"),
    filers: [marlow],
    deliveries: [
      sent(1, :lawyer(raman), :email, "2026-11-23"),
      sent(2, :lawyer(park), :mail, "2026-11-23"),
    ],
  }
}

fn opposition() -> Paper {
  Paper {
    id: PaperId(2),
    title: "Opposition to Motion to Stay",
    kind: :opposition,
    dated: date("2026-12-21"),
    filers: [marlow],
    deliveries: [
      sent(1, :lawyer(raman), :email, "2026-12-21"),
      Delivery {
        ..sent(2, :lawyer(park), :email, "2026-12-21"),
        address: "cpark@parkyoon.example",
      },
      sent(3, :party(lindqvist), :mail, "2026-12-21"),
      sent(4, :lawyer(park), :hand, "2026-12-22"),
    ],
  }
}

fn motion_to_compel() -> Paper {
  Paper {
    id: PaperId(3),
    title: "Motion to Compel Inspection",
    kind: :motion,
    dated: date("2027-01-04"),
    filers: [marlow],
    sealed: [Attachment { id: exhibit_c, label: "Exhibit C", cleared: [tidewater, okafor] }],
    deliveries: [
      Delivery { ..sent(1, :lawyer(raman), :hand, "2027-01-04"), enclosed: [exhibit_c] },
      Delivery { ..sent(2, :lawyer(park), :mail, "2027-01-05"), enclosed: [exhibit_c] },
    ],
  }
}

fn lawyer(id: LawyerId, name: Str, firm: Str, address: Str, consent: Consent) -> Lawyer {
  Lawyer { id, firm, contact: Contact { name, address, consents: [consent] } }
}

fn sent(id: Int, to: Person, method: Method, on: Str) -> Delivery {
  day = date(on)
  Delivery {
    id: DeliveryId(id),
    to,
    method,
    day,
    address: plan.address_for(people(), to, method, day),
  }
}

fn since(from: Str) -> Period { Period { from: date(from) } }

fn between(from: Str, through: Str) -> Period {
  Period { from: date(from), through: date(through) }
}

expect sample_case().is_sound()
