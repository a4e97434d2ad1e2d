// The frame round every screen.
import icons { Icon }
import router
import extra/undo
import widgets/dialog
import widgets/toasts
import widgets/tooltips
import ./changes
import ./desk
import ./forms/editor { Editors }
import ./screens/backups { StorageNotice }
import ./screens/case_page
import ./screens/cases
import ./screens/exhibition_page
import ./screens/exhibitions
import ./screens/item_page
import ./screens/items
import ./screens/opening_hours
import ./screens/overview
import ./screens/venue_page
import ./screens/venues

// No form can go round the check. Only a whole register, or a step of Undo, is saved without it.
claim never uses Storage.set except [
  desk.accept,
  desk.replace_all,
  desk.step_back,
  desk.step_forward,
]

claim never uses desk.accept except [changes.save]

// Only these take steps, and desk.tests tries each as the first of a new day.
claim never uses undo.History.record except [desk.accept, desk.replace_all]
claim never uses undo.History.undo except [desk.step_back]
claim never uses undo.History.redo except [desk.step_forward]

pub view Layout(children: view()) {
  <div class="shell side">
    <header>
      <a class="brand" href="/"><Icon name={icons.sun_dim}/>"Light Register"</a>
      <nav>
        <a href="/" aria-current={current("")}><Icon name={icons.chart_gantt}/>"Overview"</a>
        <a href="/objects" aria-current={current("objects")}><Icon name={icons.image}/>"Objects"</a>
        <a href="/exhibitions" aria-current={current("exhibitions")}>
          <Icon name={icons.landmark}/>"Exhibitions"
        </a>
        <a href="/cases" aria-current={current("cases")}>
          <Icon name={icons.lamp_ceiling}/>"Cases"
        </a>
        <a href="/hours" aria-current={current("hours")}><Icon name={icons.clock}/>"Hours"</a>
        <a href="/venues" aria-current={current("venues")}><Icon name={icons.truck}/>"Venues"</a>
      </nav>
      <div class="row tools">
        <a class="button ghost" href="/backups" aria-label="Backups">
          <Icon name={icons.archive}/><span class="wide-only">"Backups"</span>
        </a>
        <button
          class="ghost icon"
          aria-label="Undo"
          data-tip="Undo"
          disabled={desk.is_unreadable or not desk.history.can_undo()}
          on.click={desk.step_back()}
        >
          <Icon name={icons.undo_2}/>
        </button>
        <button
          class="ghost icon"
          aria-label="Redo"
          data-tip="Redo"
          disabled={desk.is_unreadable or not desk.history.can_redo()}
          on.click={desk.step_forward()}
        >
          <Icon name={icons.redo_2}/>
        </button>
      </div>
    </header>
    <main class="flow">
      <StorageNotice/>
      children()
    </main>
    <Editors/>
    <dialog.ConfirmDialog/>
    <toasts.ToastList/>
    <tooltips.Tooltips/>
  </div>
}

fn current(section: Str) -> Literal? {
  if (router.segments().first() else "") == section { "page" } else { none }
}

view Elsewhere() at else in Layout { <NotFound/> }

pub view NotFound() {
  <title>"Not found · Light Register"</title>
  <div class="empty">
    <h1>"That isn't in the register"</h1>
    <p>"It may have been deleted. " <a href="/">"Go to the overview."</a></p>
  </div>
}
