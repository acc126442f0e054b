// Records, changes or removes the day that was agreed for one party's reply to a paper.
import time { Date }
import ../rules/dates
import ../rules/extension { ReplyId }
import ../rules/paper { Paper }
import ../rules/roster { Party }
import ../rules/service { Reply }
import ../store
import ../words/reckoning
import ./form_dialog { FormDialog, Outcome, Removal }

pub view ExtensionForm(paper: Paper, party: Party) {
  var day: Date? = store.case.agreed_day(paper.id, party.id)

  live id = ReplyId { paper: paper.id, party: party.id }
  live ordinary = service.service_on(store.people, store.court, paper, party)?.reply
  live outcome = outcome_of(@id, @ordinary, @day)

  var removal = store.case.agreed_day(paper.id, party.id).map(_ => Removal {
    change: :remove_extension(@id),
    name: "the extension",
    button: "Remove extension",
  })

  <FormDialog title="Extension for {party.contact.name}" outcome={@outcome} removal={@removal}>
    <p class="muted">"More time to reply to the {paper.title}, by agreement."</p>
    <label>"Extended to" <input type="date" value={edit @day}/></label>
    <p class="preview">
      if @outcome is :ready(_, _) and @day is some(agreed) {
        {reckoning.agreement(store.court, @ordinary, agreed)}
      } else if @ordinary is some(:due(due)) {
        "The ordinary deadline is {dates.with_weekday(due)}."
      } else {
        "There’s no ordinary deadline at present."
      }
    </p>
  </FormDialog>
}

// `ordinary` is none if the party hasn't been served.
fn outcome_of(id: ReplyId, ordinary: Reply?, entered: Date?) -> Outcome {
  claim (result is :ready(_, _))
    == (ordinary is some(:due(due)) and entered is some(day) and due < day)
  claim if result is :ready(change, _) {
    entered is some(day) and change == :put_extension(id, day)
  }

  some(:due(due)) = ordinary else return :incomplete("There’s no deadline to extend.")
  day = entered else return :incomplete("Enter the day that was agreed.")
  if day <= due {
    return :incomplete("It has to be later than the ordinary deadline, {dates.with_weekday(due)}.")
  }

  :ready(:put_extension(id, day), "Extension saved.")
}
