// Adds or edits a paper and its sealed attachments.
import icons { Icon }
import text_search
import time { Date }
import unicode
import widgets/combobox { MultiSelect, Option }
import ../navigation
import ../rules/paper { Attachment, AttachmentId, Kind, Paper }
import ../rules/roster { Party, PartyId }
import ../store
import ../words/names
import ./contact_fields { RemoveButton }
import ./form_dialog { FormDialog, Outcome, Removal }

pub view PaperForm(first: Paper) {
  var title = first.title
  var kind = first.kind
  var dated: Date? = first.dated
  var filers = first.filers
  var sealed: List<Attachment> = first.sealed

  live removal =
    store.case.paper(first.id).map(it => Removal { change: :remove_paper(it.id), name: it.title })
  live outcome = outcome_of(
    Paper { ..first, title: unicode.trim(@title), kind: @kind, filers: @filers },
    @dated,
    @sealed,
  )

  fn add_attachment() {
    @sealed.push(Attachment { id: AttachmentId(store.new_id()), label: "", cleared: [] })
  }

  <FormDialog
    title={if @removal is none { "New paper" } else { "Edit paper" }}
    outcome={@outcome}
    removal={@removal}
    on.saved={navigation.show_paper(first.id)}
  >
    <label>"Title" <input value={edit @title} placeholder="Motion to Dismiss"/></label>
    <div class="fields">
      <label>
        "Kind"
        <select value={edit @kind}>
          for choice in Kind.all {
            <option value={choice.name}>"{choice.label} ({names.time_to_reply(choice)})"</option>
          }
        </select>
      </label>
      <label>"Dated" <input type="date" value={edit @dated}/></label>
    </div>
    <PartyPicker heading="Filed by" label="Filed by" chosen={edit @filers}/>
    <fieldset class="rows">
      <legend>"Sealed attachments"</legend>
      for at, attachment in @sealed {
        <AttachmentFields
          number={at + 1}
          attachment={edit @sealed[at]}
          is_sent={first.deliveries.any(delivery => delivery.enclosed.has(attachment.id))}
          on.remove={@sealed.retain(other => other.id != attachment.id)}
        />
      }
      <button type="button" class="small" on.click={add_attachment()}>
        <Icon name={icons.plus}/>"Add a sealed attachment"
      </button>
    </fieldset>
  </FormDialog>
}

view AttachmentFields(number: Int, edit attachment: Attachment, is_sent: Bool, on.remove) {
  <div class="fields entry">
    <label>
      "Name on the certificate"
      <input
        aria-label="Name of attachment {number}"
        placeholder="Exhibit A"
        value={edit @attachment.label}
      />
    </label>
    <PartyPicker
      heading="Cleared to see it"
      label="Cleared to see attachment {number}"
      chosen={edit @attachment.cleared}
    />
    if not is_sent {
      <RemoveButton what="attachment {number}" on.remove={on.remove()}/>
    }
  </div>
}

view PartyPicker(heading: Str, label: Str, edit chosen: List<PartyId>) {
  var search = ""

  live parties = store.people.parties

  fn choose(options: [Option]) {
    @chosen = @parties.filter(party => options.has(option_for(party))).map(party => party.id)
  }

  <div class="picker">
    <span aria-hidden="true">{heading}</span>
    <MultiSelect
      aria-label={label}
      chosen={@parties.filter(party => @chosen.has(party.id)).map(option_for)}
      options={@parties
        .filter(party => text_search.contains(party.contact.name, @search))
        .map(option_for)}
      on.search={@search = value}
      on.change={choose(value)}
    />
  </div>
}

fn option_for(party: Party) -> Option {
  Option { value: "{Int(party.id)}", label: party.contact.name }
}

fn outcome_of(draft: Paper, day: Date?, attachments: [Attachment]) -> Outcome {
  if draft.title.is_empty() { return :incomplete("Give the paper a title.") }
  dated = day else return :incomplete("Enter the paper’s date.")
  if draft.filers.is_empty() { return :incomplete("Choose who filed it.") }

  sealed = attachments.map(it => Attachment { ..it, label: unicode.trim(it.label) })
  labels = Set.of(sealed.map(it => unicode.name_key(it.label)))
  if labels.has("") or labels.size < sealed.size {
    return :incomplete("Give each sealed attachment a name of its own.")
  }

  :ready(:put_paper(Paper { ..draft, dated, sealed }), "Saved {draft.title}.")
}
