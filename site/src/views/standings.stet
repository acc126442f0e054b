// A row for each party that's owed the paper: whether it has been served, and when it must reply.
import ../forms/editor
import ../rules/agenda
import ../rules/paper { Paper }
import ../rules/roster { Party }
import ../rules/service
import ../store
import ../timeline/lanes
import ../timeline/layout { Scale }
import ../words/names
import ../words/reckoning

pub view Standings(paper: Paper) {
  live entitled = store.people.parties.filter(party => paper.must_reach(party))
  live others = store.people.parties
    .filter(party => not paper.must_reach(party))
    .map(party => "{party.contact.name} ({reckoning.why_not_entitled(paper, party)})")
  live scale = layout.scale_for_paper(store.case, paper)

  <section>
    <h3>"Service and reply deadlines"</h3>
    if not @entitled.is_empty() {
      <div class="axis-row"><lanes.Axis scale={@scale}/></div>
      <ul class="standings">
        for party in @entitled { <Standing paper={paper} party={party} scale={@scale}/> }
      </ul>
      <lanes.Legend/>
    }
    <p class="not-owed muted">"Not owed a copy: {names.list(@others)}."</p>
  </section>
}

view Standing(paper: Paper, party: Party, scale: Scale) {
  live found = service.service_on(store.people, store.court, paper, party)
  live duty = agenda.duty_of(store.case, paper, party)
  live agreed = store.case.agreed_day(paper.id, party.id)

  <li class="standing">
    <div class="who">
      <strong>{party.contact.name}</strong>
      <small class="muted">{party.role.label}</small>
    </div>
    <div class="story">
      <lanes.ServiceLane
        paper={paper}
        party={party}
        served={@found}
        reply={@duty?.reply}
        scale={scale}
      />
      if @found is some(served) {
        <p class="working">
          "{reckoning.how_served(store.people, served.delivery)} "
          "{reckoning.working(store.court, paper, served)}"
        </p>
      } else {
        <p class="working">"No time runs until a valid copy is sent."</p>
      }
      if @agreed is some(day) {
        <p class="extension">{reckoning.agreement(store.court, @found?.reply, day)}</p>
      }
    </div>
    <div class="due">
      if @duty is some(duty) {
        if duty.reply is :due(_) { <small class="muted">"Reply due"</small> }
        <strong class.warning={duty.reply == :off_calendar}>{reckoning.reply(duty.reply)}</strong>
        if duty.is_extended { <small class="extended">"Extended by agreement"</small> }
      } else {
        <strong class="badge danger">"Not served"</strong>
      }
      if @agreed is not none or @found?.reply is some(:due(_)) {
        label = if @agreed is none { "Add extension" } else { "Edit extension" }
        <button
          class="link"
          aria-label="{label} for {party.contact.name}"
          on.click={editor.show(:extension(paper, party))}
        >
          {label}
        </button>
      }
    </div>
  </li>
}
