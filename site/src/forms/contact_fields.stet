// The fields that a party's form and a lawyer's have in common.
import icons { Icon }
import ../store
import ./drafts { ConsentDraft, PeriodDraft }

// `of` tells one row's fields from the next row's, for a screen reader.
pub view PeriodFields(edit period: PeriodDraft, of: Str) {
  <label class="date">
    "First day" <input type="date" aria-label="First day of {of}" value={edit @period.from}/>
  </label>
  <label class="date">
    "Last day, if any"
    <input type="date" aria-label="Last day of {of}" value={edit @period.through}/>
  </label>
}

pub view RemoveButton(what: Str, on.remove) {
  <button type="button" class="ghost icon" aria-label="Remove {what}" on.click={on.remove()}>
    <Icon name={icons.trash_2}/>
  </button>
}

pub view ConsentFields(edit consents: List<ConsentDraft>) {
  fn add() {
    @consents.push(ConsentDraft {
      id: store.new_id(),
      email: "",
      period: PeriodDraft { from: store.today },
    })
  }

  <fieldset class="rows">
    <legend>"Consents to email"</legend>
    for at, consent in @consents {
      <div class="fields entry">
        <label>
          "Email"
          <input
            inputmode="email"
            aria-label="Email of consent {at + 1}"
            value={edit @consents[at].email}
          />
        </label>
        <PeriodFields period={edit @consents[at].period} of="consent {at + 1}"/>
        <RemoveButton
          what="consent {at + 1}"
          on.remove={@consents.retain(other => other.id != consent.id)}
        />
      </div>
    }
    <button type="button" class="small" on.click={add()}>
      <Icon name={icons.plus}/>"Add a consent"
    </button>
  </fieldset>
}
