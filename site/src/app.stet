// The frame round every screen.
import icons { Icon }
import router
import widgets/tooltips
import ./screens/item_page
import ./screens/items

pub view Layout(children: view()) {
  live section = router.segments().first() else ""

  <div class="shell side">
    <header>
      <a class="brand" href="/"><Icon name={icons.sun_dim}/>"Light Register"</a>
      <nav>
        <a href="/objects" aria-current={if @section == "objects" { "page" }}>
          <Icon name={icons.image}/>"Objects"
        </a>
      </nav>
    </header>
    <main class="flow">children()</main>
    <tooltips.Tooltips/>
  </div>
}

view Elsewhere() at else in Layout { <NotFound/> }

pub view NotFound() {
  <title>"Not found · Light Register"</title>
  <div class="empty">
    <h1>"That isn't in the register"</h1>
    <p>"It may have been deleted. " <a href="/">"Go to the overview."</a></p>
  </div>
}
