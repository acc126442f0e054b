// The open case, which is saved in the browser. It only changes through the functions here.
import locale
import storage
import time { Date }
import ./rules/case_file
import ./sample

live slot = storage.slot("case", sample.sample_case(), from_text: case_file.read_case)

pub live case = @slot.value
pub live people = @case.people
pub live court = @case.court

pub var today = local_today()

// A page that's left open overnight mustn't put yesterday's date on a certificate.
task follow_the_date {
  loop {
    await sleep(30s)
    @today = local_today()
  }
}

fn local_today() -> Date { locale.local_date(Clock.now()) else time.date(Clock.now()) }
