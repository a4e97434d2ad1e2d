# Reviews

## 8 January 2027, at d8c06f4

I drove the built page in Chromium, with real keys and clicks. Below, today is 8 January 2027, and
dates are in 2027 unless they say otherwise. The museum is lit for 10 hours every day. Wall reads
100 lux and Dim 25, from 2020 to 2039. Heron is allowed 30,000 lx·h in any year.

### Bugs

**1. After a save has failed, Undo erases what another tab has saved since.**

- Input: open the register in two tabs, with the browser's storage full. In the first, add a case,
  and get "This browser couldn't save your last change". In the second, correct Wall's reading from
  100 to 300 lux, which takes no more room and is saved. Go back to the first, and press Undo.
- Right answer: Undo is off, and Wall stays at 300 lux. README.md says that Undo is forgotten when
  another tab saves, and it is if no save has failed.
- What it did: Undo was still on, and put the stored reading back to 100 lux. The warning went, both
  tabs showed 100 lux, and neither said that anything was lost. The second tab's Undo was off.
- It also shows in a page test in backups.tests, where this leaves no objects stored, and no copy:

      tab = open_with(museum([]), "/")
      tab.set_storage_full(true)
      add_a_drawer(tab)
      tab.store(:unsent, "register", json.encode(museum([heron()])))
      tab.set_storage_full(false)
      tab.click("Undo")

**2. The booking form freezes for minutes on a book whose page has been turned monthly for years.**

- Input: one book with 180 openings, each allowed 32,000 lx·h in 5 years, and a binding allowed
  1,000,000. Each opening was shown once in Dim, for 30 days, one after another, up to 31 December
  2026. Book its first opening in Wall for 1 April to 10 May, which is too much for that opening.
  Then change the last day with one press of an arrow key.
- Right answer: the refusal and its offers, within seconds. SPEC.md asks for openings and offers,
  and turning the page is the usual way to keep a book on show. The same form answers in under
  2 seconds for Dim, where the showing fits.
- What it did: the answer was right, but the tab was frozen for 176 seconds, and for 179 more after
  the one key. With 120 openings shown that way, each took 35 to 45 seconds. With 60, each took about
  3.5, and with 24, half a second or less.

### For the owner to decide

The first four follow from the open question in README.md, which still needs an answer.

1. **Redating an exhibition can move a showing into a case that's gone, and the review doesn't say.**
   Heron is booked for 1–10 April in a case whose last day is 10 April. Move the exhibition to
   1–10 June, and the review says "Every span that it changes stays within its allowance". The
   booking form wouldn't take those dates. Only afterward does the overview flag it.
2. **"Shorten and save" can keep just the days after a case's last.** Wall's last day is 10 April.
   Heron is booked there for 1–20 March, and in Dim for 11–15 April. Move the first exhibition to
   6–25 April. The only way to save drops 6–10 April, when Wall is in use, and keeps 16–25 April,
   when it isn't. Rule 12's "No offer begins after its case's last day" holds only in the booking form.
3. **"Find a remedy" has none for a showing that only runs past its case's last day.** For 1–30 April
   in Wall, with a last day of 10 April, it warns, says "This fits", and offers no earlier end and no
   other case. And where a showing doesn't fit, "Take it off early" can offer days after the last.
4. **A showing that has ended isn't flagged for running past its case's last day.** Heron, shown in
   Wall for 1–30 April 2026 with a last day of 10 April 2026, has 30,000 lx·h, and its page doesn't
   say that 20,000 of those came from a case that was switched off.
5. **"Change" can take today's light off the record with no warning,** as README.md's limits say.
   Heron has been in Wall since 1 January. Move it to Dim from tomorrow, and it's saved with no review,
   with Wall until 7 January and nothing today. "Take off show" would have kept today's 1,000 lx·h.
6. **Two cases with the same name can't be told apart when booking.** "Case 1" in the East gallery and
   "Case 1" in the West are both "Case 1 · 25 lux" in the list, and "Dimmer case: Case 1" in the offers.

### What else I tried, and found right

- 237 random registers with books, venues, gaps, special days and last days, against a separate count
  written from README.md. It compared the allowance used, the cases listed, the verdict, the lux to
  agree, the earlier end, the dimmer cases, the objects that a new reading affects, and that saving a
  review adds no light to a span that's over.
- Half-typed, impossible and cleared last days, dates that leave out the chosen case and bring it back,
  numbers written in odd ways, and markup and other scripts in a name.
- A showing from 1900 to 2199 at 150,000 lux, with a span of 100 years. Each screen took under a second.
- 520 objects over 30 years, in 60 cases with monthly readings. The overview took 8 seconds, and a
  review of 230 objects took 6.
- A backup, Undo and Redo in one tab with full storage, and Escape from a review.
