# Reviews

## 8 January 2027, at d8c06f4

I drove the built page in Chromium, with real keys and clicks. Below, today is 8 January 2027, and
dates are in 2027 unless they say otherwise. The museum is lit for 10 hours every day. Wall reads
100 lux and Dim 25, from 2020 to 2039. Heron is allowed 30,000 lx·h in any year.

### Bugs

**1. After a save has failed, Undo erases what another tab has saved since.**

- Input: open the register in two tabs, with the browser's storage full. In the first, add a case,
  and get "This browser couldn't save your last change". In the second, correct Wall's reading from
  100 to 300 lux, which takes no more room and is saved. Go back to the first, and press Undo.
- Right answer: Undo is off, and Wall stays at 300 lux. README.md says that Undo is forgotten when
  another tab saves, and it is if no save has failed.
- What it did: Undo was still on, and put the stored reading back to 100 lux. The warning went, both
  tabs showed 100 lux, and neither said that anything was lost. The second tab's Undo was off.
- It also shows in a page test in backups.tests, where this leaves no objects stored, and no copy:

      tab = open_with(museum([]), "/")
      tab.set_storage_full(true)
      add_a_drawer(tab)
      tab.store(:unsent, "register", json.encode(museum([heron()])))
      tab.set_storage_full(false)
      tab.click("Undo")

**2. The booking form freezes for minutes on a book whose page has been turned monthly for years.**

- Input: one book with 180 openings, each allowed 32,000 lx·h in 5 years, and a binding allowed
  1,000,000. Each opening was shown once in Dim, for 30 days, one after another, up to 31 December
  2026. Book its first opening in Wall for 1 April to 10 May, which is too much for that opening.
  Then change the last day with one press of an arrow key.
- Right answer: the refusal and its offers, within seconds. SPEC.md asks for openings and offers,
  and turning the page is the usual way to keep a book on show. The same form answers in under
  2 seconds for Dim, where the showing fits.
- What it did: the answer was right, but the tab was frozen for 176 seconds, and for 179 more after
  the one key. With 120 openings shown that way, each took 35 to 45 seconds. With 60, each took about
  3.5, and with 24, half a second or less.

### For the owner to decide

The first four follow from the open question in README.md, which still needs an answer.

1. **Redating an exhibition can move a showing into a case that's gone, and the review doesn't say.**
   Heron is booked for 1–10 April in a case whose last day is 10 April. Move the exhibition to
   1–10 June, and the review says "Every span that it changes stays within its allowance". The
   booking form wouldn't take those dates. Only afterward does the overview flag it.
2. **"Shorten and save" can keep just the days after a case's last.** Wall's last day is 10 April.
   Heron is booked there for 1–20 March, and in Dim for 11–15 April. Move the first exhibition to
   6–25 April. The only way to save drops 6–10 April, when Wall is in use, and keeps 16–25 April,
   when it isn't. Rule 12's "No offer begins after its case's last day" holds only in the booking form.
3. **"Find a remedy" has none for a showing that only runs past its case's last day.** For 1–30 April
   in Wall, with a last day of 10 April, it warns, says "This fits", and offers no earlier end and no
   other case. And where a showing doesn't fit, "Take it off early" can offer days after the last.
4. **A showing that has ended isn't flagged for running past its case's last day.** Heron, shown in
   Wall for 1–30 April 2026 with a last day of 10 April 2026, has 30,000 lx·h, and its page doesn't
   say that 20,000 of those came from a case that was switched off.
5. **"Change" can take today's light off the record with no warning,** as README.md's limits say.
   Heron has been in Wall since 1 January. Move it to Dim from tomorrow, and it's saved with no review,
   with Wall until 7 January and nothing today. "Take off show" would have kept today's 1,000 lx·h.
6. **Two cases with the same name can't be told apart when booking.** "Case 1" in the East gallery and
   "Case 1" in the West are both "Case 1 · 25 lux" in the list, and "Dimmer case: Case 1" in the offers.

### What else I tried, and found right

- 237 random registers with books, venues, gaps, special days and last days, against a separate count
  written from README.md. It compared the allowance used, the cases listed, the verdict, the lux to
  agree, the earlier end, the dimmer cases, the objects that a new reading affects, and that saving a
  review adds no light to a span that's over.
- Half-typed, impossible and cleared last days, dates that leave out the chosen case and bring it back,
  numbers written in odd ways, and markup and other scripts in a name.
- A showing from 1900 to 2199 at 150,000 lux, with a span of 100 years. Each screen took under a second.
- 520 objects over 30 years, in 60 cases with monthly readings. The overview took 8 seconds, and a
  review of 230 objects took 6.
- A backup, Undo and Redo in one tab with full storage, and Escape from a review.

## 8 January 2027, a second review, at 667b4ac

I drove the built page in Chromium, and looked where the review above didn't. Its two bugs haven't
been fixed since. The date, the hours, Wall and Dim are as they are there, but the readings begin
in 2000.

### Bugs

**1. A long closure makes an object that has no light left "Available", and ready to go on show.**

- Input: Heron and Egret are each allowed 60,000 lx·h in 4 years, and were shown in Wall from
  1 October 2026. Heron stayed until 29 November, which took all of its allowance. Egret stayed until
  19 December, and is 20,000 lx·h over. Add special days of 0 hours, "Closed for winter", for
  1 February to 30 April. Look at Objects, with its usual showing of 12 weeks at 50 lux.
- Right answer: "Can go on show" stays at 1 October 2030 for Heron and 21 October 2030 for Egret, as
  it is without the closure. SPEC.md has the page decide when an object can go on show again, and
  neither can be lit for a single day before October 2030. Twelve weeks in a closed museum aren't a
  showing, and the shorter showings and the lux to agree already leave out one with no open day.
- What it did: both "Can go on show" on 1 Feb 2027, the closure's first day, with no word of why.
  With the closure from 1 January, both say "Today", Egret beside "Over allowance". Heron is then
  "Available" at 100%, and the overview counts none as resting.
- Booking Heron from 1 May, when the museum reopens, is rightly refused, with "even 1 lux is too
  much". So nothing is overexposed, but a curator who plans from the list is misled by over three
  years. It takes a closure as long as the showing, such as a winter season or building work.
  README.md's proved sentence on "Can go on show" holds, since a showing with no open day meets it.

**2. The overview freezes for minutes, at every visit, once a book with many openings is over.**

- Input: the book of 180 openings from bug 2 above. Give Dim a new reading of 110 lux, measured on
  2 December 2026, which leaves the last opening 1,000 lx·h over. Confirm it, and click Overview.
- Right answer: the overview and its one flag, within seconds. It takes 2 seconds before that
  reading, and the review finds the same excess in under 2.
- What it did: the flag was right, but the tab was frozen for 162 seconds, and for 160 more after
  going to Cases and back. Opening the site takes as long, since the overview is its first screen, and
  the book's own page took 121 seconds. With 120 openings each took about 30 seconds, and with 60, 2.5.
- No booking form is open here, so this isn't the freeze above. The excess has been received, so the
  curator can't plan it away, and it's flagged until December 2031.

### More on bug 1 of the review above

A save fails in the first tab, room is freed, and the second tab saves a new case. The first tab never
shows that case, and its own later edits still aren't saved, though its warning stays up. If it then
empties the register and presses Undo, the register comes back without the second tab's case, and
the second tab's Undo is off. So a fix should be tried on replacing the register too.

### For the owner to decide

1. **Postponing an exhibition cancels part of a rotation, unless its length stays the same to the
   day.** It runs from 1 April to 30 June, with Heron until 15 May and Egret after. Move it to 1 July
   to 30 September, which is one day longer. Heron's showing goes, and Egret gets all 92 days. That's
   README.md's rule, and the review lists both, but it's headed "Every span that it changes stays
   within its allowance".
2. **A case that has never been measured is offered as a "Dimmer case".** For a showing that's too
   much at 300 lux, the form offers "Dimmer case: Bare" on the strength of the assumed 200. The offer
   doesn't say that it has no reading, though the form does once it's chosen.
3. **Objects with the same title can't be told apart in a review or an offer.** Two called "Untitled",
   with different accession numbers, are both "Untitled" in the review of a reading that puts just one
   over. Two such companions are both "Rested companion: Untitled".
4. **A backup with a misspelled key can restore with no warning.** With "showings" edited to
   "showing", it's offered as "a backup of 1 object", and isn't called damaged.

### What else I tried, and found right

- Restoring the same backup twice, after 15 seconds in the file chooser, and with a byte order mark.
  One that's cut short, doubled, empty or names an unknown case is refused.
- Killing the browser just after a save, a failed save left overnight, and saving again in one tab
  once there's room.
- A double click on Save where "Shorten and save" then appears under the pointer, and Enter pressed
  again and again. Neither skips the review.
- Time zones 25 hours apart, extending past the year 9999, control characters in a title, and weeks or
  lux for "Can go on show" that aren't valid.
- Moving a showing that's under way to another case, with the correction of past days turned on and
  off again, and canceling the only row on a table's last page.
- 500 companions with spans of 100 years, and 300 special days. The overview took 2 seconds, and offers
  for a showing until 2099 took 9. Shortening a book's 60 coming showings took under a second.
