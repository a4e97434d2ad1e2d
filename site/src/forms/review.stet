// Lists every object that a change affects, before the change is saved.
import widgets/dialog
import ../changes
import ../desk
import ../parts/item_name { Emblem }
import ../parts/meter { Meter }
import ../rules/impact { Effect, Impact }
import ../rules/item { Item, Showing }
import ../rules/objections { clash }
import ../rules/proposal { Proposal }
import ../rules/register { Register }
import ../words

pub view Review(proposal: Proposal) {
  live title = "This affects {proposal.impacts.size.with_noun("object", "objects")}"

  <dialog.AlertDialog aria-label={@title} class="review" on.close={changes.leave_review()}>
    <h2>{@title}</h2>
    <p class="verdict">{verdict(proposal)}</p>
    <ul class="impacts">
      for each in proposal.impacts key each.item.id {
        <Affected
          impact={each}
          after={proposal.after}
          is_answered={proposal.before.needs_answers(each.item)}
          fitting={proposal.cut_back?.showings_of(each.item.id) else each.item.showings}
        />
      }
    </ul>
    <footer class="row">
      <button autofocus on.click={changes.leave_review()}>"Go back"</button>
      if proposal.as_asked is some(asked) {
        <button
          class.primary={proposal.cut_back is none}
          on.click={changes.save(proposal.before, asked, proposal.today)}
        >
          if proposal.cut_back is none { "Confirm" } else { "Save, and resolve later" }
        </button>
      }
      if proposal.cut_back is some(cut) {
        <button class="primary" on.click={changes.save(proposal.before, cut, proposal.today)}>
          "Shorten and save"
        </button>
      }
    </footer>
  </dialog.AlertDialog>
}

fn verdict(proposed: Proposal) -> Text {
  match (proposed.as_asked is not none, proposed.cut_back is not none) {
    (false, false) => "It can't be saved, since an object would be in two places at once."
    (false, true) => "It can only be saved with some showings shortened."
    (true, true) =>
      "Some bookings no longer fit. Shorten them now, or look for other remedies later."
    else => if not proposed.impacts.any(it => it.is_over()) {
      "Every span that it changes stays within its allowance."
    } else if proposed.cuts == :new_days {
      "It adds no light to the spans that are already over."
    } else {
      "The excess is in light that has already been received, so it can only be recorded."
    }
  }
}

// `fitting` has the showings that the object would be left with if they were cut back.
view Affected(impact: Impact, after: Register, is_answered: Bool, fitting: [Showing]) {
  <li>
    <Emblem item={impact.item}/>
    <div class="details">
      <strong>{impact.item.title}</strong>
      if is_answered {
        for i, showing in impact.item.showings key i {
          <span class="moved">
            "{words.period(showing.period)}: {words.shown_at(impact.item, showing.opening)}"
          </span>
        }
      } else if impact.dropped != impact.added {
        <span class="moved">"{dates_of(impact.dropped)} → {dates_of(impact.added)}"</span>
      }
      for i, effect in impact.effects key i { <Change item={impact.item} effect={effect}/> }
      if clash(impact.item.showings) is some((one, other)) {
        <small class="danger">
          "It would be in both {title_of(one)} and {title_of(other)} on {words.day(max(one.period.first, other.period.first))}."
        </small>
      }
      for i, journey in impact.journeys key i {
        <small class="danger">{words.shortfall(after, journey)}</small>
      }
      for i, showing in impact.item.showings key i {
        if not fitting.has(showing) {
          <span class="cut">"To fit: {remedy(showing, fitting)}."</span>
        }
      }
    </div>
  </li>
}

fn title_of(showing: Showing) -> Text { desk.register.exhibition_title(showing.exhibition) }

fn dates_of(showings: [Showing]) -> Text {
  if showings.is_empty() {
    "Not shown"
  } else {
    showings.map(it => words.period(it.period)).join(", ")
  }
}

fn remedy(wanted: Showing, fitting: [Showing]) -> Text {
  parts =
    fitting.filter(it => it.exhibition == wanted.exhibition and it.period.overlaps(wanted.period))
  if parts.is_empty() {
    return "cancel its showing in {title_of(wanted)}, {words.period(wanted.period)}"
  }

  "shorten its showing in {title_of(wanted)} to {parts.map(it => words.period(it.period)).join(" and ")}"
}

view Change(item: Item, effect: Effect) {
  after = effect.after
  name = words.joined([words.surface(item, after.surface.opening), "Fullest span"])

  <div class="row spread">
    <span class="change">
      "{name}: {words.light(effect.light_before)} → {words.light(after.span.light)}"
    </span>
    <Meter standing={after}/>
  </div>
  if after.is_over() { <small class="danger">{words.excess(after)}</small> }
  if effect.lost is some(lost) {
    <small class="warning">
      "This takes {words.light(lost.light)} of past light off its record, on {words.dates(lost.first, lost.last)}."
    </small>
  }
}
