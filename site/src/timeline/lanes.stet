// Draws timelines: who acted for a party, the copies that were sent, and the time to reply.
import icons { Icon }
import time { Date }
import ../rules/dates
import ../rules/misses
import ../rules/paper { Delivery, Paper }
import ../rules/roster { Party }
import ../rules/service { Reply, Service }
import ../store
import ../words/findings
import ../words/names
import ../words/reckoning
import ./layout { Scale, Stretch }

pub view Axis(scale: Scale) {
  <div class="axis" aria-hidden="true">
    for at, tick in layout.ticks(scale) key at {
      <span style.left="{scale.middle_of(tick.day)}%">{tick.label}</span>
    }
  </div>
}

// Who acted for the party from one day through another.
pub view Counsel(party: Party, from: Date, through: Date, scale: Scale) {
  <div class="counsel">
    for at, stretch in layout.stretches(party, from, through) key at {
      <Band stretch={stretch} scale={scale}/>
    }
  </div>
}

view Band(stretch: Stretch, scale: Scale) {
  // Each lawyer keeps one color, so a shared lawyer shows as the same band in several lanes.
  live place =
    store.people.lawyers.find_where(lawyer => stretch.recipients[0] == :lawyer(lawyer.id))
  live label = if @place is none {
    "No lawyer"
  } else {
    names.list(stretch.recipients.map(person => names.person(store.people, person)))
  }

  <span
    class="band"
    data-hue={@place.map(it => it % 6 + 1)}
    data-tip={@label}
    style.left="{scale.start_of(stretch.from)}%"
    style.width="{scale.width(time.days_between(stretch.from, stretch.through) + 1)}%"
  >
    <span>{@label}</span>
  </span>
}

pub view DayLine(day: Date, scale: Scale) {
  <span class="day-line" style.left="{scale.middle_of(day)}%"></span>
}

// The words beside a lane say all that it shows, so screen readers skip it.
pub view ServiceLane(paper: Paper, party: Party, served: Service?, reply: Reply?, scale: Scale) {
  live from = if scale.first < party.in_case.from { party.in_case.from } else { scale.first }

  <div class="lane" aria-hidden="true">
    <Counsel party={party} from={@from} through={scale.last} scale={scale}/>
    <div class="track">
      for at, day in layout.closed_days(store.court, scale) key at {
        <span
          class="closed"
          style.left="{scale.start_of(day)}%"
          style.width="{scale.width(1)}%"
        ></span>
      }
      <DayLine day={paper.dated} scale={scale}/>
      if served is some(it) and reply is some(:due(due)) {
        <ReplyTime delivery={it.delivery} due={due} scale={scale}/>
      }
      for delivery in paper.deliveries {
        <Miss
          paper={paper}
          party={party}
          delivery={delivery}
          scale={scale}
          is_covered={served?.delivery.day == delivery.day}
        />
      }
      if served is some(it) {
        <span
          class="mark served"
          style.left="{scale.middle_of(it.delivery.day)}%"
          data-tip={reckoning.how_served(store.people, it.delivery)}
        >
          <Icon name={icons.check}/>
        </span>
      }
    </div>
  </div>
}

view ReplyTime(delivery: Delivery, due: Date, scale: Scale) {
  live sent = scale.middle_of(delivery.day)
  live complete = @sent + scale.width(delivery.method.days_in_transit)

  <span class="transit" style.left="{@sent}%" style.width="{@complete - @sent}%"></span>
  <span
    class="reply-time"
    style.left="{@complete}%"
    style.width="{scale.middle_of(due) - @complete}%"
  ></span>
  <span
    class="mark deadline"
    style.left="{scale.middle_of(due)}%"
    data-tip="Reply due {dates.with_weekday(due)}"
  >
    <Icon name={icons.flag}/>
  </span>
}

// It `is_covered` if the copy that served the party was sent on the same day.
view Miss(paper: Paper, party: Party, delivery: Delivery, scale: Scale, is_covered: Bool) {
  miss = misses.miss(store.people, paper, delivery, party) else return

  <span
    class="mark missed"
    class.aside={is_covered}
    style.left="{scale.middle_of(delivery.day)}%"
    data-tip={findings.explain(store.people, paper, delivery, party, miss)}
  >
    <Icon name={icons.x}/>
  </span>
}

pub view Legend() {
  <ul class="legend" aria-hidden="true">
    <li><span class="day-line"></span>"Paper’s date"</li>
    <li><span class="mark served"><Icon name={icons.check}/></span>"Served"</li>
    <li><span class="mark missed"><Icon name={icons.x}/></span>"Didn’t count"</li>
    <li><span class="transit"></span>"In transit"</li>
    <li><span class="reply-time"></span>"Time to reply"</li>
    <li><span class="closed"></span>"Court closed"</li>
  </ul>
}
