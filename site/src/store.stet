// The open case, which is saved in the browser. It only changes through the functions here.
import locale
import router
import storage
import time { Date }
import extra/undo
import widgets/toasts
import ./rules/case_file { Case, Change }
import ./rules/conflicts
import ./sample

// Earlier releases kept the case in :local. It's shown from there until there's room to move it.
var first_case = case_file.read_case(Storage.get(:local, "case") else "") else sample.sample_case()

// The area :unsent outlasts a crash, which can take a minute of saves from :local.
live slot = storage.slot(
  "case",
  @first_case,
  from_text: case_file.read_case,
  area: :unsent,
  on.outside_change: forget_history(),
)

task move_earlier_case {
  text = Storage.get(:local, "case") else return
  if Storage.get(:unsent, "case") is none and Storage.set(:unsent, "case", text) {
    _ = Storage.set(:local, "case", none)
  }
}

var history = undo.History<Case>.new(max_steps: 100)

pub live case = @slot.value
pub live people = @case.people
pub live court = @case.court
pub live is_sample = @case.caption == sample.sample_case().caption
pub live is_untouched = @case == sample.sample_case()
pub live is_unreadable = @slot.is_unreadable
pub live is_unstored = @slot.has_failed
pub live can_undo = @history.can_undo()
pub live can_redo = @history.can_redo()

task guard_unstored_changes {
  run while @is_unstored

  await router.ask_before_leaving("Leave, and lose the changes that couldn’t be stored?")
}

pub var today = local_today()

// A page that's left open overnight mustn't put yesterday's date on a certificate.
task follow_the_date {
  loop {
    // Waking on the clock's own half minutes catches midnight, in any zone, as it comes.
    await sleep(30s - Duration.from_ms(Clock.now().ms().floor_mod(30_000)))
    @today = local_today()
  }
}

// No timer runs while a device sleeps, so the clock is also read before anything is done or
// printed.
task check_date_at_input {
  loop {
    _ = await Window.wait_for_input(false)
    @today = local_today()
  }
}

task check_date_at_printing {
  loop {
    await Window.wait_for(["beforeprint"])
    @today = local_today()
  }
}

fn local_today() -> Date { locale.local_date(Clock.now()) else time.date(Clock.now()) }

// A form chooses its record's id when it opens, so saving it twice can't add two records.
pub fn new_id() -> Int { Random.below(1 << 50) }

// Makes a change as one step of Undo, and says `news`. It returns false if the change is refused.
pub fn apply(change: Change, news: Str) -> Bool {
  before = @slot.change(saved => replace(edit saved, saved.changed(change))) catch _ {
    return false
  }

  record_step(before, news)
  true
}

// The same for a form, which was `opened_on` the case as it then stood. It fails if it's refused.
pub fn submit(change: Change, news: Str, opened_on: Case) {
  before = @slot.change(saved => replace(edit saved, conflicts.submitted(opened_on, saved, change)))
  record_step(before, news)
}

fn record_step(before: Case, news: Str) {
  if before == @slot.value { return }
  @history.record(before)

  // If the browser couldn't store it, the slot has said so, and "Saved" would be untrue.
  if @slot.has_failed { offer_undo.stop() } else { offer_undo(news) }
}

pub fn undo() {
  offer_undo.stop()
  var earlier = copy @case
  if @history.undo(edit earlier) { restore(earlier) }
}

pub fn redo() {
  var later = copy @case
  if @history.redo(edit later) { restore(later) }
}

// If another tab has saved, and this one hasn't heard yet, that tab's case stands.
fn restore(version: Case) {
  shown = copy @case
  @slot.change(saved => if saved == shown { saved = copy version })
}

// A later change takes the toast away, so its button only ever undoes what it names.
action offer_undo(news: Text) {
  restart if running

  if await toasts.show_with_button(news, "Undo", duration: 6s) { undo() }
}

// Once another tab has changed the case, an Undo here would erase that tab's work.
fn forget_history() {
  offer_undo.stop()
  @history.clear()
}
