// The parties and the lawyers, and whom to serve for each party on any day.
import icons { Icon }
import time { Date }
import ../forms/editor
import ../rules/roster { Contact, Lawyer, LawyerId, Party, PartyId, Period }
import ../store
import ../timeline/lanes
import ../timeline/layout { Scale }
import ../words/names
import ../words/service_list

pub view PeopleScreen() {
  <div class="stack">
    <Parties/>
    <Lawyers/>
  </div>
}

view Parties() {
  var asked: Date? = store.today

  live scale = layout.scale_for_case(store.people, @asked else store.today)

  <section class="sheet">
    <header>
      <h2>"Parties"</h2>
      // In a form, a half-typed day stays in its field to be corrected.
      <form on.submit={}>
        <label class="as-of">"Whom to serve on" <input type="date" value={edit @asked}/></label>
      </form>
      <button on.click={start_party()}><Icon name={icons.plus}/>"New party"</button>
    </header>
    if store.people.parties.is_empty() {
      <p class="empty">"Add everyone in the case, including your own client."</p>
    } else {
      if @asked is none {
        <p class="alert warning" role="status">"Enter a whole, real day to see whom to serve."</p>
      }
      <div>
        <div class="party axis-row"><div class="history"><lanes.Axis scale={@scale}/></div></div>
        <ul class="parties">
          for party in store.people.parties {
            <PartyRow party={party} asked={@asked} scale={@scale}/>
          }
        </ul>
      </div>
    }
  </section>
}

view PartyRow(party: Party, asked: Date?, scale: Scale) {
  <li class="party">
    <div class="two-lines name">
      <strong>{party.contact.name}</strong>
      <small>"{party.role.label}, {names.period(party.in_case)}"</small>
    </div>
    <div class="history">
      <lanes.Counsel
        party={party}
        from={party.in_case.from}
        through={party.in_case.through else scale.last}
        scale={scale}
      />
      if asked is some(day) { <lanes.DayLine day={day} scale={scale}/> }
    </div>
    if asked is some(day) {
      <p class="route" class.muted={not party.in_case.has(day)}>
        {service_list.route(store.people, party, day)}
      </p>
    }
    <EditButton name={party.contact.name} on.open={editor.show(:party(party))}/>
  </li>
}

view Lawyers() {
  <section class="sheet">
    <header>
      <h2>"Lawyers"</h2>
      <button on.click={start_lawyer()}><Icon name={icons.plus}/>"New lawyer"</button>
    </header>
    if store.people.lawyers.is_empty() {
      <p class="empty">
        "Add each lawyer here, and then enter their dates of acting under each client."
      </p>
    } else {
      <ul class="lawyers">
        for lawyer in store.people.lawyers { <LawyerCard lawyer={lawyer}/> }
      </ul>
    }
  </section>
}

view LawyerCard(lawyer: Lawyer) {
  <li class="lawyer">
    <header>
      <div class="two-lines">
        <strong>{lawyer.contact.name}</strong>
        <small>{lawyer.firm}</small>
        <small>{lawyer.contact.address}</small>
      </div>
      <EditButton name={lawyer.contact.name} on.open={editor.show(:lawyer(lawyer))}/>
    </header>
    <h3>"Dates of acting"</h3>
    <Dated lines={service_list.clients(store.people, lawyer)} if_none="Nobody yet"/>
    <h3>"Consents to email"</h3>
    <Dated lines={lawyer.contact.consents.map(it => (it.email, it.period))} if_none="None given"/>
  </li>
}

view Dated(lines: List<(Text, Period)>, if_none: Str) {
  if lines.is_empty() { <p class="muted">{if_none}</p> }
  for at, (text, period) in lines key at {
    <p class="two-lines dated">"{text} "<small>{names.period(period)}</small></p>
  }
}

view EditButton(name: Str, on.open) {
  <button class="ghost icon small" aria-label="Edit {name}" on.click={on.open()}>
    <Icon name={icons.pencil}/>
  </button>
}

// Most parties are there from the start, and one that's dated too late would be owed no copies.
fn start_party() {
  from = store.people.parties.map(party => party.in_case.from).min_by(day => day.day_number())
    else store.today
  editor.show(:party(Party {
    id: PartyId(store.new_id()),
    contact: Contact { name: "", address: "" },
    role: if store.people.parties.is_empty() { :plaintiff } else { :defendant },
    in_case: Period { from },
  }))
}

fn start_lawyer() {
  editor.show(:lawyer(Lawyer {
    id: LawyerId(store.new_id()),
    contact: Contact { name: "", address: "" },
  }))
}
