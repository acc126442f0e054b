// Adds or edits a paper and its sealed attachments.
import icons { Icon }
import text_search
import time { Date }
import unicode
import widgets/combobox { MultiSelect, Option }
import ../navigation
import ../rules/paper { Attachment, AttachmentId, Kind, Paper }
import ../rules/roster { Party, PartyId }
import ../store
import ../words/names
import ./contact_fields { RemoveButton }
import ./form_dialog { FormDialog, Outcome, Removal }

pub view PaperForm(first: Paper) {
  var title = first.title
  var kind = first.kind
  var dated: Date? = first.dated
  var filers = first.filers
  var sealed: List<Attachment> = first.sealed

  // What has been typed in each picker, and not picked.
  var filer_search = ""
  var clearance_searches = Map<AttachmentId, Text>()

  var removal = store.case.paper(first.id).map(it => Removal {
    change: :remove_paper(it.id),
    name: it.title,
    refusal: "A certificate has been filed for this paper, so it can’t be deleted.",
  })

  live outcome: Outcome = if unpicked(@filer_search, @clearance_searches, @sealed) is some(it) {
    :incomplete("{it}. Pick a party from the list, or erase the text.")
  } else {
    outcome_of(
      Paper { ..first, title: unicode.trim(@title), kind: @kind, filers: @filers },
      @dated,
      @sealed,
    )
  }

  <FormDialog
    title={if @removal is none { "New paper" } else { "Edit paper" }}
    outcome={@outcome}
    removal={@removal}
    on.saved={navigation.show_paper(first.id)}
  >
    <label>"Title" <input value={edit @title} placeholder="Motion to Dismiss"/></label>
    <div class="fields">
      <label>
        "Kind"
        <select value={edit @kind}>
          for choice in Kind.all {
            <option value={choice.name}>"{choice.label} ({names.time_to_reply(choice)})"</option>
          }
        </select>
      </label>
      <label>"Dated" <input type="date" value={edit @dated}/></label>
    </div>
    <PartyPicker
      heading="Filed by"
      label="Filed by"
      chosen={@filers}
      search={@filer_search}
      on.search={@filer_search = value}
      on.choose={@filers = value}
    />
    <AttachmentFields
      sealed={edit @sealed}
      searches={edit @clearance_searches}
      sent={first.deliveries.flat_map(it => it.enclosed)}
    />
  </FormDialog>
}

// One that has been `sent` can't be removed, since that could hide a leak.
view AttachmentFields(
  edit sealed: List<Attachment>,
  edit searches: Map<AttachmentId, Text>,
  sent: List<AttachmentId>,
) {
  fn add() {
    @sealed.push(Attachment { id: AttachmentId(store.new_id()), label: "", cleared: [] })
  }

  fn clear_for(id: AttachmentId, parties: List<PartyId>) {
    for edit attachment in @sealed {
      if attachment.id == id { attachment.cleared = parties }
    }
  }

  <fieldset class="rows">
    <legend>"Sealed attachments"</legend>
    for at, attachment in @sealed {
      <div class="fields entry">
        <label>
          "Name on the certificate"
          <input
            aria-label="Name of attachment {at + 1}"
            placeholder="Exhibit A"
            value={edit @sealed[at].label}
          />
        </label>
        <PartyPicker
          heading="Cleared to see it"
          label="Cleared to see attachment {at + 1}"
          chosen={attachment.cleared}
          search={@searches.get(attachment.id) else ""}
          on.search={@searches[attachment.id] = value}
          on.choose={clear_for(attachment.id, value)}
        />
        if not sent.has(attachment.id) {
          <RemoveButton
            what="attachment {at + 1}"
            on.remove={@sealed.retain(other => other.id != attachment.id)}
          />
        }
      </div>
    }
    <button type="button" class="small" on.click={add()}>
      <Icon name={icons.plus}/>"Add a sealed attachment"
    </button>
  </fieldset>
}

view PartyPicker(
  heading: Str,
  label: Str,
  chosen: List<PartyId>,
  search: Str,
  on.search: Text,
  on.choose: List<PartyId>,
) {
  live parties = store.people.parties

  fn choose(options: [Option]) {
    on.choose(@parties.filter(party => options.has(option_for(party))).map(party => party.id))
  }

  <div class="picker">
    <span aria-hidden="true">{heading}</span>
    <MultiSelect
      aria-label={label}
      chosen={@parties.filter(party => chosen.has(party.id)).map(option_for)}
      options={@parties
        .filter(party => text_search.contains(party.contact.name, search))
        .map(option_for)}
      on.search={on.search(value)}
      on.change={choose(value)}
    />
  </div>
}

fn option_for(party: Party) -> Option {
  Option { value: "{Int(party.id)}", label: party.contact.name }
}

// Says which picker still holds text, if one does. A removed attachment's picker has gone.
fn unpicked(filer: Str, searches: Map<AttachmentId, Text>, sealed: [Attachment]) -> Text? {
  if not filer.is_blank() {
    return "“{unicode.trim(filer)}” hasn’t been picked under Filed by"
  }

  for at, attachment in sealed {
    text = searches.get(attachment.id) else continue
    if text.is_blank() { continue }

    name = if attachment.label.is_blank() { "attachment {at + 1}" } else { attachment.label }
    return "“{unicode.trim(text)}” hasn’t been picked under Cleared to see it, for {name}"
  }

  none
}

fn outcome_of(draft: Paper, day: Date?, attachments: [Attachment]) -> Outcome {
  if draft.title.is_empty() { return :incomplete("Give the paper a title.") }
  dated = day else return :incomplete("Enter the paper’s date.")
  if draft.filers.is_empty() { return :incomplete("Choose who filed it.") }

  sealed = attachments.map(it => Attachment { ..it, label: unicode.trim(it.label) })
  labels = Set.of(sealed.map(it => unicode.name_key(it.label)))
  if labels.has("") or labels.size < sealed.size {
    return :incomplete("Give each sealed attachment a name of its own.")
  }

  :ready(:put_paper(Paper { ..draft, dated, sealed }), "Saved {draft.title}.")
}
