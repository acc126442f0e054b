// A form is filled in from the case as it was, and another tab may change that before it's saved.
import ./case_file { Case, Change }
import ./change_rules
import ./soundness

pub type Conflict = other_case

// Makes the change from a form that was opened on the case `opened`, which is `now` by this time.
pub fn submitted(opened: Case, now: Case, change: Change) -> Case {
  claim if succeeds { change_rules.is_outcome(now, change, result) }
  claim if succeeds { change_rules.undoes_nothing(opened, now, result) }
  claim if opened == now and soundness.is_sound(now) { succeeds == change_rules.is_valid(now, change) }

  if not opened.caption.is_of_same_case(now.caption) { fail Conflict.other_case }
  now.changed(change)
}
