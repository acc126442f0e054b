// Why checking a changed case for soundness refuses exactly the changes that aren't valid,
// and why no edit counts material as retrieved unless it's reported.
part of case_file

proof fn valid_edit_is_sound(before: Case, change: Change, after: Case) {
  require change_rules.is_edit(before, change, after)
  claim if soundness.is_sound(before) {
    soundness.is_sound(after) == change_rules.is_valid(before, change)
  }

  if not soundness.is_sound(before) { return }
  is_valid = change_rules.is_valid(before, change)
  match change {
    :put_party(_) => { prove soundness.is_sound(after) == is_valid }
    :remove_party(_) => { prove soundness.is_sound(after) == is_valid }
    :put_lawyer(_) => { prove soundness.is_sound(after) == is_valid }
    :remove_lawyer(_) => { prove soundness.is_sound(after) == is_valid }
    :put_paper(_) => { prove soundness.is_sound(after) == is_valid }
    :remove_paper(_) => { prove soundness.is_sound(after) == is_valid }
    :put_delivery(_, _, _) => { prove soundness.is_sound(after) == is_valid }
    :remove_delivery(_, _) => { prove soundness.is_sound(after) == is_valid }
    :add_filing(_, _) | :remove_last_filing(_) => { prove soundness.is_sound(after) == is_valid }
    :set_weekday(_, _) => { prove soundness.is_sound(after) == is_valid }
    else => {}
  }
}

proof fn edit_retrieves_only_reported(before: Case, change: Change, after: Case) {
  require change_rules.is_edit(before, change, after)
  claim change is :replace(_) or retrieval_rules.retrieves_only_reported(before, change, after)

  match change {
    :put_delivery(_, _, _) => {
      prove retrieval_rules.retrieves_only_reported(before, change, after)
    }
    :put_paper(_) => {
      prove retrieval_rules.retrieves_only_reported(before, change, after)
    }
    :remove_delivery(_, _) => {
      prove retrieval_rules.retrieves_only_reported(before, change, after)
    }
    else => {}
  }
}
