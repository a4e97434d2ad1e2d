import icons { Icon }
import widgets/menus

// The things that can be done to one row of a table.
pub view RowMenu(subject: Str, children: view()) {
  <menus.Menu aria-label="Options for {subject}" class="ghost icon small">
    view label() { <Icon name={icons.ellipsis}/> }
    children()
  </menus.Menu>
}
