// Adds or edits a party, with its lawyers and their dates of acting.
import icons { Icon }
import ../rules/roster { Party, PartyId, Role }
import ../store
import ./contact_fields { ConsentFields, PeriodFields, RemoveButton }
import ./drafts { ContactDraft, EngagementDraft, PeriodDraft }
import ./form_dialog { FormDialog, Outcome, Removal }

data PartyDraft {
  contact: ContactDraft,
  role: Role,
  in_case: PeriodDraft,
  engagements: List<EngagementDraft>,
}

pub view PartyForm(first: Party) {
  var draft = PartyDraft {
    contact: drafts.of_contact(first.contact),
    role: first.role,
    in_case: drafts.of_period(first.in_case),
    engagements: drafts.of_engagements(first.engagements),
  }

  var removal = store.people.party(first.id).map(it => Removal {
    change: :remove_party(it.id),
    name: it.contact.name,
    refusal: "A paper or a delivery still names this party. If it has left the case, enter its last day.",
  })

  <FormDialog
    title={if @removal is none { "New party" } else { "Edit party" }}
    outcome={outcome_of(first.id, @draft)}
    removal={@removal}
  >
    <div class="fields">
      <label>"Name" <input value={edit @draft.contact.name}/></label>
      <label>
        "Role"
        <select value={edit @draft.role}>
          for role in Role.all { <option value={role.name}>{role.label}</option> }
        </select>
      </label>
    </div>
    <label>"Address" <input value={edit @draft.contact.address}/></label>
    <fieldset>
      <legend>"In the case"</legend>
      <div class="fields entry">
        <PeriodFields period={edit @draft.in_case} of="its time in the case"/>
      </div>
    </fieldset>
    <EngagementFields engagements={edit @draft.engagements}/>
    <ConsentFields consents={edit @draft.contact.consents}/>
  </FormDialog>
}

view EngagementFields(edit engagements: List<EngagementDraft>) {
  fn add() {
    @engagements.push(EngagementDraft {
      id: store.new_id(),
      lawyer: none,
      period: PeriodDraft { from: store.today },
    })
  }

  <fieldset class="rows">
    <legend>"Lawyers and their dates of acting"</legend>
    for at, engagement in @engagements {
      <div class="fields entry">
        <label>
          "Lawyer"
          <select aria-label="Lawyer {at + 1}" value={edit @engagements[at].lawyer}>
            <option value="">"Choose…"</option>
            for lawyer in store.people.lawyers {
              <option value="{Int(lawyer.id)}">{lawyer.contact.name}</option>
            }
          </select>
        </label>
        <PeriodFields period={edit @engagements[at].period} of="lawyer {at + 1}"/>
        <RemoveButton
          what="lawyer {at + 1}"
          on.remove={@engagements.retain(other => other.id != engagement.id)}
        />
      </div>
    }
    if store.people.lawyers.is_empty() {
      <small class="muted">
        "Once you’ve added a lawyer to the case, you can choose them here."
      </small>
    } else {
      <button type="button" class="small" on.click={add()}>
        <Icon name={icons.plus}/>"Add dates of acting"
      </button>
    }
  </fieldset>
}

fn outcome_of(id: PartyId, draft: PartyDraft) -> Outcome {
  party = draft.finished(id) catch problem { return :incomplete(problem.why) }
  :ready(:put_party(party), "Saved {party.contact.name}.")
}

fn PartyDraft.finished(self, id: PartyId) -> Party {
  Party {
    id,
    contact: @contact.finished(),
    role: @role,
    in_case: @in_case.finished("its time in the case"),
    engagements: @engagements.map(row => row.finished()),
  }
}
