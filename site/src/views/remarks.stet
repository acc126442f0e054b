// What one delivery does, as its form and its row in the table both show it.
import icons { Icon }
import ../rules/paper { Delivery, Paper }
import ../store
import ../words/findings

pub view Remarks(paper: Paper, delivery: Delivery) {
  <ul class="remarks">
    for at, remark in findings.remarks(store.people, paper, delivery, store.today) key at {
      <li data-tone={remark.tone.name}>
        <Icon
          name={match remark.tone {
            :success => icons.check
            :warning => icons.triangle_alert
            :danger => icons.lock_open
          }}
        />
        <span>{remark.text}</span>
      </li>
    }
  </ul>
}
