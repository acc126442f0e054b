// Adds or edits a lawyer. Their dates of acting belong to each client, and are in its form.
import unicode
import ../rules/roster { Lawyer, LawyerId }
import ../store
import ./contact_fields { ConsentFields }
import ./drafts { ContactDraft }
import ./form_dialog { FormDialog, Outcome, Removal }

pub view LawyerForm(first: Lawyer) {
  var contact = drafts.of_contact(first.contact)
  var firm = first.firm

  var removal = store.people.lawyer(first.id).map(it => Removal {
    change: :remove_lawyer(it.id),
    name: it.contact.name,
    refusal: "A party or a delivery still names this lawyer. If they’ve stopped acting, enter their last day under the party.",
  })

  <FormDialog
    title={if @removal is none { "New lawyer" } else { "Edit lawyer" }}
    outcome={outcome_of(first.id, @contact, @firm)}
    removal={@removal}
  >
    <div class="fields">
      <label>"Name" <input value={edit @contact.name}/></label>
      <label>"Firm, if any" <input value={edit @firm}/></label>
    </div>
    <label>"Address" <input value={edit @contact.address}/></label>
    <ConsentFields consents={edit @contact.consents}/>
  </FormDialog>
}

fn outcome_of(id: LawyerId, draft: ContactDraft, firm: Str) -> Outcome {
  contact = draft.finished() catch problem { return :incomplete(problem.why) }
  :ready(:put_lawyer(Lawyer { id, contact, firm: unicode.trim(firm) }), "Saved {contact.name}.")
}
