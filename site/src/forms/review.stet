// Lists every object that a change affects, before the change is saved.
import widgets/dialog
import ../changes { Proposal }
import ../parts/item_name { Emblem }
import ../parts/meter { Meter }
import ../rules/impact { Effect, Impact }
import ../rules/item { Item }
import ../words

pub view Review(proposal: Proposal) {
  live title = "This affects {proposal.impacts.size.with_noun("object", "objects")}"

  <dialog.AlertDialog aria-label={@title} class="review" on.close={changes.leave_review()}>
    <h2>{@title}</h2>
    <ul class="impacts">
      for each in proposal.impacts.sorted_by(it => not it.is_troubled()) key each.item.id {
        <Affected impact={each}/>
      }
    </ul>
    <footer class="row">
      <button on.click={changes.leave_review()}>"Go back"</button>
      <button class="primary" on.click={changes.save(proposal)}>"Confirm"</button>
    </footer>
  </dialog.AlertDialog>
}

view Affected(impact: Impact) {
  <li>
    <Emblem item={impact.item}/>
    <div class="details">
      <strong>{impact.item.title}</strong>
      for i, effect in impact.effects key i { <Change item={impact.item} effect={effect}/> }
    </div>
  </li>
}

view Change(item: Item, effect: Effect) {
  after = effect.after
  name = words.joined([words.surface(item, after.surface.opening), "Fullest span"])

  <div class="row spread">
    <span class="change">
      "{name}: {words.light(effect.light_before)} → {words.light(after.span.light)}"
    </span>
    <Meter standing={after}/>
  </div>
  if after.is_over() { <small class="danger">{words.excess(after)}</small> }
  if effect.received_change < 0 {
    <small class="warning">
      "This takes {words.light(-effect.received_change)} of past light off its record."
    </small>
  }
}
