// Which dialog is open. There's at most one, and a form works on its own copy until it's saved.
import time { Date }
import ../rules/filing { Filing }
import ../rules/paper { Delivery, Paper, PaperId }
import ../rules/roster { Lawyer, Party }
import ../store
import ../views/certificate_dialog { CertificateDialog, FilingDialog }
import ./caption_form { CaptionForm }
import ./closure_form { ClosureForm }
import ./delivery_form { DeliveryForm }
import ./extension_form { ExtensionForm }
import ./files { OpenDialog }
import ./lawyer_form { LawyerForm }
import ./paper_form { PaperForm }
import ./party_form { PartyForm }
import ./unmark_dialog { UnmarkDialog }

pub type Form =
  | delivery(Paper, Delivery)
  | retrieval(Paper, Delivery)
  | extension(Paper, Party)
  | paper(Paper)
  | party(Party)
  | lawyer(Lawyer)
  | closure(Date)
  | caption
  | new_case
  | open_case
  | certificate(PaperId)
  | filing(PaperId, Filing)
  | unmark(PaperId, Filing)

var open: Form? = none

pub fn show(form: Form) { @open = form }

pub fn close() { @open = none }

pub view OpenForm() {
  form = @open else return

  match form {
    :caption => <CaptionForm is_new={false}/>
    :new_case => <CaptionForm is_new={true}/>
    :open_case => <OpenDialog/>
    :certificate(id) => <CertificateDialog id={id} on.close={close()}/>
    :filing(id, filing) => <FilingDialog id={id} filing={filing} on.close={close()}/>
    :unmark(id, latest) => <UnmarkDialog id={id} latest={latest}/>
    :closure(day) => <ClosureForm key={day.day_number()} day={day}/>
    :party(party) => <PartyForm key={party.id} first={party}/>
    :lawyer(lawyer) => <LawyerForm key={lawyer.id} first={lawyer}/>
    :paper(paper) => <PaperForm key={paper.id} first={paper}/>
    // A copy is judged by its paper as that now stands. If it has gone, saving is refused.
    :delivery(paper, delivery) | :retrieval(paper, delivery) => <DeliveryForm
      key={delivery.id}
      paper={store.case.paper(paper.id) else paper}
      first={delivery}
      is_retrieving={form is :retrieval(_, _)}
    />
    // So is an extension, by its paper and its party.
    :extension(paper, party) => <ExtensionForm
      key="{Int(paper.id)} {Int(party.id)}"
      paper={store.case.paper(paper.id) else paper}
      party={store.people.party(party.id) else party}
    />
  }
}
