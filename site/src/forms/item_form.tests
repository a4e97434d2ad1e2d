import json
import test_tabs { BrowserTab, open_tab }
import ../rules/fixtures { bright, dim, herbal, heron, museum, roses, showing }
import ../rules/item { Item, Medium, Showing }
import ../rules/register { Register }
import ../visits { open_with, texts }
import ../words

with test_tabs

test "a new book is saved with its openings, and is still there after a reload" {
  tab = open_with(museum([]), "/objects")
  tab.click("Add an object")
  tab.click("Save")
  expect tab.is_visible("Enter a title.")
  tab.type("Title", " Atlas ")
  tab.type(test_tabs.css("dialog select"), "Book")
  expect tab.value("Binding's lux hours") == "150000"
  tab.click("Add an opening")
  tab.type("Opening 1", "Europe")
  tab.click("Save")
  tab.reload()
  tab.click("Atlas")
  expect texts(tab, "[role=tab]") == ["Binding 0%", "Europe 0%"]
}

test "a smaller allowance is reviewed first, and can be undone and redone" {
  tab = open_with(museum([heron([showing(bright, "2027-01-01", "2027-01-20")])]), "/objects/1")
  tab.click("Edit")
  tab.type("Lux hours allowed", "16000")
  tab.click("Save")
  expect texts(tab, ".review .danger")
    == ["4,000 lx·h over its allowance in the span 1 Jan 2027 – 1 Jan 2028"]
  tab.click("Go back")
  expect tab.value("Lux hours allowed") == "16000"
  tab.click("Save")
  tab.click("Confirm")
  expect texts(tab, ".percent") == ["125%"]
  tab.click("Undo")
  expect texts(tab, ".percent") == ["67%"] and tab.is_disabled("Undo")
  tab.click("Redo")
  expect texts(tab, ".percent") == ["125%"]
}

test "an opening that has been shown can't be removed" {
  tab = open_with(
    museum([herbal([showing(bright, "2027-01-01", "2027-01-02", opening: roses)])]),
    "/objects/2",
  )
  tab.click("Edit")
  tab.click("Remove opening 1")
  tab.click("Save")
  expect texts(tab, "dialog [role=alert]")
    == ["An opening that has showings can't be removed, since its light would be lost."]
  tab.click("Cancel")
  tab.click("Edit")
  expect tab.value("Opening 1") == "Roses" and texts(tab, "dialog [role=alert]").is_empty()
}

test "a form that was left open doesn't put back an allowance that another tab has lowered" {
  first = open_with(museum([heron()]), "/objects/1")
  first.click("Edit")
  first.type("Title", "Grey Heron")
  second = open_tab("/objects/1")
  second.click("Edit")
  second.type("Lux hours allowed", "10000")
  second.click("Save")
  first.click("Save")
  expect texts(second, ".limit") == ["Allowance: 10,000 lx·h in 1 year"]
  expect texts(first, "dialog [role=alert]")
    == ["This has been changed or deleted in another tab. Cancel, and look at it again."]
  first.click("Cancel")
  first.click("Edit")
  first.type("Title", "Grey Heron")
  first.click("Save")
  expect texts(second, "h1") == ["Grey Heron"]
  expect texts(second, ".limit") == ["Allowance: 10,000 lx·h in 1 year"]
}

fn without_openings(take showings: List<Showing>) -> Item {
  var book = herbal(showings)
  (book.openings, book.allowance.lux_hours) = ([], 100_000)
  book
}

fn add_roses(tab: BrowserTab) {
  tab.click("Edit")
  tab.click("Add an opening")
  tab.type("Opening 1", "Roses")
  tab.type("Lux hours for opening 1", "15000")
  tab.type("Years for opening 1", "1")
}

const closed = "Closed, showing only its binding"

test "a book's first opening isn't saved until its past showing is answered for" {
  book = without_openings([showing(bright, "2027-01-01", "2027-01-20")])
  tab = open_with(museum([book]), "/objects/2")
  add_roses(tab)
  tab.click("Save")
  expect texts(tab, "dialog [role=alert]")
    == ["Choose where it lay open, or that it was closed, for each showing."]
  (answer, placed, excesses, share): (Str, Str, List<Text>, Str) = each(
    (
      "Roses",
      "Roses",
      ["5,000 lx·h over its allowance in the span 1 Jan 2027 – 1 Jan 2028"],
      "Roses 134%",
    ),
    (closed, "Closed", [], "Roses 0%"),
  )
  tab.type("Spring, 1 Jan – 20 Jan 2027", answer)
  tab.click("Save")
  expect texts(tab, ".review .moved") == ["1 Jan – 20 Jan 2027: {placed}"]
  expect texts(tab, ".review .danger") == excesses
  tab.click("Confirm")
  expect texts(tab, "[role=tab]") == ["Binding 20%", share]
  tab.click("Undo")
  expect tab.stored(:unsent, "register") == json.encode(museum([book]))
}

test "a booking has to fit the first opening that it's given" {
  book = without_openings([showing(bright, "2027-04-01", "2027-04-20")])
  tab = open_with(museum([book]), "/objects/2")
  add_roses(tab)
  tab.type("Spring, 1 Apr – 20 Apr 2027", "Roses")
  tab.click("Save")
  expect texts(tab, ".review button") == ["Go back", "Shorten and save"]
  expect texts(tab, ".cut") == ["To fit: shorten its showing in Spring to 1 Apr – 15 Apr 2027."]
  tab.click("Shorten and save")
  expect texts(tab, ".dates") == ["1 Apr – 15 Apr 2027"]
  expect texts(tab, "[role=tab]") == ["Binding 15%", "Roses 100%"]
}

table Answer | choice: Str | shown_as: Str {
  first      | "Roses"     | "Roses"
  second     | "Tulips"    | "Tulips"
  shut       | closed      | "Closed"
}

const past_present_and_booked = [
  showing(dim, "2027-01-01", "2027-01-04"),
  showing(dim, "2027-02-25", "2027-03-04"),
  showing(dim, "2027-04-01", "2027-04-04"),
]

// Each showing has its turn at each answer, and at being the last to be answered.
test "first openings are saved only with an answer for every showing, and just as it was given" {
  set_time_limit(120s)
  order = each([0, 1, 2], [2, 0, 1], [1, 2, 0])
  answers = order.map(it => Answer.all[it])
  var object = without_openings(past_present_and_booked)
  object.medium = each(Medium.book, Medium.other)
  tab = open_with(museum([object]), "/objects/2")
  tab.click("Edit")
  tab.type(test_tabs.css("dialog .pair select"), "Book")
  for i, name in ["Roses", "Tulips"] {
    tab.click("Add an opening")
    tab.type("Opening {i + 1}", name)
  }

  for i in order {
    tab.click("Save")
    expect tab.stored(:unsent, "register") == json.encode(museum([object]))
    expect texts(tab, ".review").is_empty()
    tab.type("Spring, {words.period(object.showings[i].period)}", answers[i].choice)
  }

  tab.click("Save")
  tab.click("Confirm")
  book = json.decode<Register>(tab.stored(:unsent, "register") else "").items[0]
  expect book.showings.map(it => words.shown_at(book, it.opening))
    == answers.map(it => Text(it.shown_as))
  expect book.showings.map(it => Showing { ..it, opening: none }) == object.showings
}

const january = showing(bright, "2027-01-01", "2027-01-10")
const in_january = "Spring, 1 Jan – 10 Jan 2027"

test "only the first openings of an object that has showings ask anything" {
  (book, questions) =
    each((without_openings([january]), 1), (without_openings([]), 0), (herbal([january]), 0))
  tab = open_with(museum([book]), "/objects/2")
  tab.click("Edit")
  expect texts(tab, "fieldset select").is_empty()
  tab.click("Add an opening")
  tab.type("Opening {book.openings.size + 1}", "Lilies")
  expect texts(tab, "fieldset select").size == questions
  tab.click("Save")
  expect tab.is_visible("Lilies 0%") == (questions == 0)
}

test "an answer goes with its opening, and no other takes its place" {
  tab = open_with(museum([without_openings([january])]), "/objects/2")
  add_roses(tab)
  tab.click("Add an opening")
  tab.type("Opening 2", "Tulips")
  answer = each("Roses", "Tulips")
  tab.type(in_january, answer)
  tab.click("Remove opening 1")
  expect tab.value(in_january) == if answer == "Roses" { "" } else { "0" }
  tab.click("Save")
  expect texts(tab, ".moved")
    == if answer == "Roses" { [] } else { ["1 Jan – 10 Jan 2027: Tulips"] }
  expect texts(tab, "dialog [role=alert]").size == if answer == "Roses" { 1 } else { 0 }
}

test "a showing that another tab records while the form is open needs an answer too" {
  tab = open_with(museum([without_openings([january])]), "/objects/2")
  add_roses(tab)
  tab.type(in_january, "Roses")
  other_tabs = museum([without_openings([january, showing(bright, "2027-02-01", "2027-02-02")])])
  tab.store(:unsent, "register", json.encode(other_tabs), is_heard: each(true, false))
  tab.click("Save")
  if tab.is_visible("Confirm") { tab.click("Confirm") }
  expect tab.stored(:unsent, "register") == json.encode(other_tabs)
  tab.type("Spring, 1 Feb – 2 Feb 2027", "Roses")
  tab.click("Save")
  tab.click("Confirm")
  expect texts(tab, "[role=tab]") == ["Binding 12%", "Roses 80%"]
}

test "the form keeps its questions if another tab gives the book openings, and then won't save" {
  tab = open_with(museum([without_openings([january])]), "/objects/2")
  add_roses(tab)
  tab.store(:unsent, "register", json.encode(museum([herbal([january])])))
  tab.type(in_january, "Roses")
  tab.click("Save")
  expect texts(tab, "dialog [role=alert]")
    == ["This has been changed or deleted in another tab. Cancel, and look at it again."]
}

test "a showing that's under way keeps its past days at a first opening, though they're over" {
  book = without_openings([showing(bright, "2027-02-09", "2027-03-10")])
  tab = open_with(museum([book]), "/objects/2")
  add_roses(tab)
  tab.type("Spring, 9 Feb – 10 Mar 2027", "Roses")
  tab.click("Save")
  expect texts(tab, ".review button") == ["Go back", "Shorten and save"]
  tab.click("Shorten and save")
  expect texts(tab, ".dates") == ["9 Feb – 28 Feb 2027"]
  expect texts(tab, "[role=tab]") == ["Binding 20%", "Roses 134%"]
}
