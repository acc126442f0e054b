// What stands between a paper and its certificate, and what to send to put it right.
import icons { Icon }
import ../forms/editor
import ../rules/certificate { Obstacle }
import ../rules/dates
import ../rules/paper { Delivery, DeliveryId, Paper }
import ../rules/plan { Errand }
import ../rules/status { Status }
import ../store
import ../words/findings
import ../words/names
import ./filings { Differences }

pub view Verdict(paper: Paper, status: Status) {
  if status != :filed and paper.filings.last() is some(latest) {
    <p class="verdict lapsed" role="status">
      <Icon name={icons.triangle_alert}/>
      <span>
        <strong>"This paper’s filing no longer holds."</strong>
        " Its {latest.words.heading} was signed on {dates.short(latest.signed_on)}."
      </span>
    </p>
  }

  match status {
    :ready => <AllClear title="Ready to certify." detail="Every entitled party has been served."/>
    :filed => <AllClear title="Filed." detail="What the court was told still holds."/>
    :to_amend(found) => if paper.filings.last() is some(latest) {
      <Differences filed={latest} found={found}/>
    }
    :blocked(obstacles) => <div class="to-do">
      <section class="verdict blocked">
        <h3>"{obstacles.size.with_noun("thing", "things")} to fix before you certify"</h3>
        <ul>
          for at, obstacle in obstacles key at { <Problem paper={paper} obstacle={obstacle}/> }
        </ul>
      </section>
      <Errands paper={paper}/>
    </div>
  }
}

view AllClear(title: Str, detail: Str) {
  <p class="verdict ready" role="status">
    <Icon name={icons.badge_check}/>
    <span><strong>{title}</strong>" {detail}"</span>
  </p>
}

view Problem(paper: Paper, obstacle: Obstacle) {
  live finding = findings.finding(store.people, paper, obstacle)

  <li class="problem">
    <Icon
      name={match obstacle {
        :leak(_) => icons.lock_open
        :unserved(_) => icons.user_x
        else => icons.triangle_alert
      }}
    />
    <div>
      <strong>{@finding.title}</strong>
      <p>{@finding.detail}</p>
    </div>
    if obstacle is :leak(delivery) {
      <button
        class="small"
        aria-label="Mark retrieved from {names.reader(store.people, paper, delivery)}"
        on.click={editor.show(:retrieval(paper, delivery))}
      >
        "Mark retrieved"
      </button>
    } else if obstacle is :no_address(delivery) {
      <button
        class="small"
        aria-label="Enter the address of the {dates.month_and_day(delivery.day)} delivery to {names.person(store.people, delivery.to)}"
        on.click={editor.show(:delivery(paper, delivery))}
      >
        "Enter the address"
      </button>
    }
  </li>
}

view Errands(paper: Paper) {
  live is_ahead = store.today < paper.dated
  live day = if @is_ahead { paper.dated } else { store.today }
  live errands = plan.errands(store.people, paper, @day)

  if not @errands.is_empty() {
    <section class="verdict">
      <h3>
        if @is_ahead { "Send on {dates.short(@day)}" } else { "Send today" }
      </h3>
      <ul>
        for at, errand in @errands key at { <ErrandRow paper={paper} errand={errand}/> }
      </ul>
    </section>
  }
}

view ErrandRow(paper: Paper, errand: Errand) {
  live name = names.person(store.people, errand.to)

  <li class="errand">
    <Icon name={icons.send}/>
    <div>
      <strong>{@name}</strong>
      <p>{findings.instructions(paper, errand)}</p>
      for at, destination in findings.destinations(paper, errand) key at {
        <div class="destination">{destination.text}</div>
        if destination.warning is some(text) { <div class="came-back warning">{text}</div> }
      }
    </div>
    if paper.dated <= store.today and errand.choices.first() is some(choice) {
      <button
        class="small"
        aria-label="Record delivery to {@name}"
        on.click={editor.show(:delivery(paper, Delivery {
          ..choice,
          id: DeliveryId(store.new_id()),
        }))}
      >
        "Record"
      </button>
    }
  </li>
}
