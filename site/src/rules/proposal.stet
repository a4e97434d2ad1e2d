// A change that's waiting for the curator's decision, with the ways in which it could be saved.
import ./calendar { Day }
import ./impact { Impact, impacts }
import ./register { Register }
import ./shortening { is_cut_from, shortened }

pub data Proposal {
  before: Register,
  // The day on which it was worked out.
  today: Day,
  impacts: List<Impact>,
  // The change just as it was asked for, unless the rules forbid that.
  as_asked: Register?,
  // The change with showings cut back to fit, if any need to be and that's enough.
  cut_back: Register?,
}

pub fn Proposal.new(before: Register, after: Register, today: Day) -> Proposal {
  claim identical(result.before, before) and result.today == today
  claim is_permutation(result.impacts, impacts(before, after, today))
  claim result.as_asked == if before.permits(after, today) { some(after) } else { none }
  claim if result.cut_back is some(offered) { before.permits(offered, today) }
  claim if result.cut_back is some(offered) {
    offered.has_same_past(after, today)
      and offered.exhibitions == after.exhibitions
      and every i, it in offered.items { is_cut_from(it, after.items[i], today) }
  }

  affected = impacts(before, after, today).sorted_by(it => not it.is_troubled())
  var cut = copy after
  for edit item in cut.items {
    if affected.any(it => it.item.id == item.id and it.is_troubled()) {
      item = shortened(after.lighting, item, before.showings_of(item.id), today)
    }
  }

  Proposal {
    before,
    today,
    impacts: affected,
    as_asked: if before.permits(after, today) { after } else { none },
    cut_back: if cut != after and before.permits(cut, today) { cut } else { none },
  }
}
