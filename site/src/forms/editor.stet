// Which form is open. There's at most one, and it works on its own copy until it's saved.
import ../rules/paper { Delivery, Paper }
import ../rules/roster { Lawyer, Party }
import ./delivery_form { DeliveryForm }
import ./lawyer_form { LawyerForm }
import ./paper_form { PaperForm }
import ./party_form { PartyForm }

pub type Form = delivery(Paper, Delivery) | paper(Paper) | party(Party) | lawyer(Lawyer)

var open: Form? = none

pub fn show(form: Form) { @open = form }

pub fn close() { @open = none }

pub view OpenForm() {
  form = @open else return

  match form {
    :party(party) => <PartyForm key={party.id} first={party}/>
    :lawyer(lawyer) => <LawyerForm key={lawyer.id} first={lawyer}/>
    :paper(paper) => <PaperForm key={paper.id} first={paper}/>
    :delivery(paper, delivery) => <DeliveryForm key={delivery.id} paper={paper} first={delivery}/>
  }
}
