import ../desk
import ../readiness
import ../rules/item { Item }
import ./item_name { ItemName }
import ./meter { Meter }
import ./scale { Scale }
import ./timeline { Axis, Lane, Legend }

// A row for each object, with its showings along it.
pub view Schedule(scale: Scale, items: [Item], names_ends: Bool = false) {
  <div class="schedule">
    <div class="line heading">
      <div class="days"><Axis scale={scale} names_ends={names_ends}/></div>
      <small class="used">"Allowance used"</small>
    </div>
    for object in items {
      summary = readiness.summaries.get(Int(object.id)) else continue
      <div class="line">
        <ItemName item={object} detail={summary.state.label}/>
        <div class="days"><Lane scale={scale} item={object} showings={object.showings}/></div>
        <Meter standing={summary.standing}/>
      </div>
    }
    <div class="key"><Legend/></div>
  </div>
}
