// Which form is open. There's at most one, and it works on its own copy until it's saved.
import ../rules/paper { Delivery, Paper }
import ./delivery_form { DeliveryForm }
import ./paper_form { PaperForm }

pub type Form = delivery(Paper, Delivery) | paper(Paper)

var open: Form? = none

pub fn show(form: Form) { @open = form }

pub fn close() { @open = none }

pub view OpenForm() {
  form = @open else return

  match form {
    :paper(paper) => <PaperForm key={paper.id} first={paper}/>
    :delivery(paper, delivery) => <DeliveryForm key={delivery.id} paper={paper} first={delivery}/>
  }
}
