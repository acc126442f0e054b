// Why a change to records that nobody else has touched undoes nothing.
part of conflicts

proof fn untouched_edit_undoes_nothing(opened: Case, now: Case, change: Change, after: Case) {
  require is_untouched(opened, now, change) and change_rules.is_edit(now, change, after)
  claim if soundness.is_sound(opened) and soundness.is_sound(now) {
    conflict_rules.undoes_nothing(opened, now, after)
  }

  if not (soundness.is_sound(opened) and soundness.is_sound(now)) { return }
  prove every paper in now.papers {
    every delivery in paper.deliveries {
      change_rules.is_aimed_at(change, paper, delivery)
        or change_rules.still_has(after, paper.id, delivery)
    }
  }

  prove every paper in now.papers {
    every delivery in paper.deliveries {
      not change_rules.is_aimed_at(change, paper, delivery)
        or opened.papers.any(it => it.id == paper.id and it.deliveries.has(delivery))
    }
  }

  prove conflict_rules.keeps_paper_edits(opened, now, after)
  prove conflict_rules.keeps_delivery_edits(opened, now, after)
}
