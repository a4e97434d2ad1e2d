import ../rules/item { Item }

// An object's emblem and title, which links to its page, with a line of detail below.
pub view ItemName(item: Item, detail: Str) {
  <span class="item-name">
    <Emblem item={item}/>
    <span class="item-words">
      <a href="/objects/{Int(item.id)}">{item.title}</a>
      <small>{detail}</small>
    </span>
  </span>
}

// A small picture of the object's medium, in colors of its own.
pub view Emblem(item: Item) {
  live hue = (Int(item.id).floor_mod(360) * 47 + 190) % 360

  <svg class="emblem" viewBox="0 0 40 40" aria-hidden="true" style.--hue={@hue}>
    <rect class="pale" width="40" height="40"/>
    match item.medium {
      :watercolor => {
        <circle class="gold" cx="28" cy="13" r="5"/>
        <path class="middle" d="M0 24Q10 14 20 23T40 21V40H0Z"/>
        <path class="deep" d="M0 32Q14 25 24 31T40 29V40H0Z"/>
      }
      :textile => {
        <path
          class="middle"
          d="M10 0l10 10L30 0l10 10-10 10 10 10-10 10-10-10-10 10L0 30l10-10L0 10Z"
        />
        <path class="deep" d="M20 10l10 10-10 10-10-10Z"/>
        <circle class="gold" cx="20" cy="20" r="3"/>
      }
      :print => {
        <circle class="gold" cx="10" cy="10" r="4"/>
        <path class="deep" d="M0 36Q16 28 21 12h5Q30 26 40 32v8H0Z"/>
        <path class="paper" d="M21 12h5l3 8-4-2-2 3-2-3-4 2Z"/>
      }
      :photograph => {
        <rect class="deep" x="4" y="4" width="32" height="32"/>
        <path
          class="stem"
          d="M20 33V8M20 29l-9-5M20 29l9-5M20 23l-7-5M20 23l7-5M20 17l-4-5M20 17l4-5"
        />
      }
      :book => {
        <rect class="deep" x="3" y="10" width="34" height="23" rx="2"/>
        <path class="paper" d="M5 8q8-2 14.5 2v21Q13 27 5 30ZM35 8q-8-2-14.5 2v21Q27 27 35 30Z"/>
        <path class="gold" d="M8 12h6v7H8Z"/>
        <path class="middle" d="M8 22h9v2H8ZM23 13h9v2h-9ZM23 17h9v2h-9ZM23 21h9v2h-9Z"/>
      }
      :other => <path class="deep" d="M15 7h10l-2 7q12 8 2 19H15Q5 22 17 14Z"/>
    }
  </svg>
}
