# Reviews

The four bugs below have since been fixed. So has the first review's third question, and the owner has
settled the others as they stand, under "Limits" in README.md.

## 9 January 2027, at 22b6825

### What was tried

- The built page in Chromium, on 200 random households with swaps. A separate checker read back
  3,131 trips, and the nights, relief and sitters, against the timetables screen and its own rota.
  It found nothing wrong.
- 20,000 generated interviews, agreeing to offers at random. No offer was blank or repeated, and each
  but the last lost fewer dates. No swap named an idle weekend, or was missing where it would have
  gained a date by itself.
- Double clicks on Remove, Undo, Take back and Agree, reordering past a commitment that's set aside,
  odd names, and full storage, which the page warns of. Forty daily commitments took 3 s at worst.
- The repeated key in AgreedBends, which `stet test` notes. It only shows in the form's tests, where
  one makes up saved answers, and no way to cause it from the page was found.

### Bug: the ledger stops at 25 commitments, and doesn't say so

- **Input.** Any 26 or more commitments. For example, add 25 errands for the partner, and then Choir:
  the doctor in Ardvane on the first and third Saturdays, 11:00 to 12:00. Agree to swap both weekends
  for Choir, and open the verdict.
- **Right answer.** "What you'd be agreeing to" has 26 lines, and the last is Choir with its swap.
  The ticket says that a swap is listed in the ledger like any other bend. The page sets no limit on
  commitments, and README.md speaks of households with forty.
- **What it did.** The ledger has the first 25, on screen and in print, with no count, note or way
  to the rest. Choir and its swap aren't in it, though the headline is "Yes, if you bend as you've
  said." and both months count on that swap. With 30 or 51 commitments there are still 25 lines.

### For the owner to decide

README.md allows each of these, but they could mislead an applicant. The whole household is coming,
in an ordinary winter with 4 relief shifts. The limits that the owner has settled aren't repeated.

1. **Should the verdict say when the younger children need a sitter by day?** The doctor and the
   partner go to Ardvane on the second Saturday, 11:00 to 14:00. No adult is on the island from 06:40
   to 18:05 in June. The verdict is "Yes, just as you live now.", with no word of a sitter, since
   only midnights are looked at.
2. **Should the order of two commitments turn a yes into a no, when they don't clash?** In Ardvane in
   the fourth week, the partner sings on Saturday from 17:00 to 18:00, with 1 extra night agreed. The
   partner and the younger children have a gala on Saturday and Sunday, 11:00 to 12:00, with 2. With
   the gala first, every date is kept. With it second, its Saturday is lost because "the younger
   children would be left without an adult", and the headline is "Not without giving something up."
   This is the case that rule 5 leaves out.
3. **Should a swap's offer show the relief that it costs another commitment?** Take "Weekend with
   parents", with relief and 2 extra nights agreed, and then Choir. Choir's swap is offered as "2 of 2
   kept" in both months, with no relief and no warning. Agreeing takes June's relief from 0 shifts to
   3, and February's from 1 to 4, since the parents' weekend is now on call.
4. **Should a reason say when a swap is what loses a date?** The doctor has a club in Ardvane on the
   second Saturday, 11:00 to 12:00. Another commitment has swapped the first weekend, and the doctor
   no longer goes to that one. The club is lost for "no cover", and is offered another week or relief.
   Nothing says that taking back the unused swap would keep it for nothing.
5. **Is an adult who's at work looking after the children?** In Ardvane on Tuesday 2 February, the
   partner works from 10:00 to 14:50, and takes the younger children to the dentist from 09:35 to
   09:50. Both are kept, since they share the ferries, though the children wait out the working day.

## 9 January 2027, a second review, at da1b4dc

The code hasn't changed since the first, so its bug and its questions are still open.

### What was tried

All of this was on the built page, in Chromium. Only what's under the headings below was wrong.

- 200 random households with no swap, against the page as it was before swaps (ec732d5). The saved
  answers opened, and the verdicts, the calendars and the first question's other offers were the same.
- 2,800 random actions across two tabs. After 892 changes, an open tab was compared with a fresh one.
  Nothing crashed, and no words or figures were stale. The relief slider's thumb differed 8 times
  under scripted events, but never with the mouse or the keys.
- Typing and clearing times key by key, a double click on Save, the form on a screen 320 wide and on
  one 320 high, bad addresses, and saved answers cut short. The form keeps up with typing when there
  are forty daily commitments. A verdict for twenty was printed from dark mode.
- Bends that meet: going online with a clash, and moving a date with a swap. Stays that run past the
  end of the month.

In the inputs below, the winter is an ordinary one with 4 relief shifts.

### Bug 1: a date is "done online" while that person is at another commitment

- **Input.** Tick "A partner". Add "Office days" as it comes, and agree to "Do it online when the trip
  can't be made", which is offered for February's boats. Add "Hospital appointment", changed to
  Tuesday, 11:00 to 13:00. Under "What comes first", drag it above Office days.
- **Right answer.** The partner can't be at work from 09:00 to 15:30 on Tuesday 23rd, online or not,
  and also at the hospital from 11:00 to 13:00. That office day can't be kept in either month, the
  page should ask what could bend, and the headline isn't a yes. README.md's rule 4 lets this through,
  but the bend only does away with the trip, and the ticket on going on (ee288d2) says that nobody is
  in two places at once.
- **What it did.** "There's nothing left to ask.", and then "Yes, if you bend as you've said.", with
  nothing missed in either month. Only opening the date shows the clash: "Done online. Your partner
  would be needed for “Hospital appointment” at the same time."
- **It's offered as the cure for a clash, too.** Give the partner a dentist and a meeting, both in
  Kinlorran on the first Tuesday, 11:00 to 13:00. The meeting is lost for being at the same time, and
  is offered online. Agreeing gives the same yes.

### Bug 2: a move back to the week first asked for is worded as a move to the same day

- **Input.** For the doctor in Ardvane, add Errand on the first Saturday, 13:00 to 14:00, and then
  Choir on the first and third Saturdays, 11:00 to 12:00. Agree to move Errand to the second week, and
  to swap both weekends for Choir. The page asks about Errand again, for Saturday 13 June.
- **Right answer.** The offer says what would change, which is the week. Once Errand is back where it
  began, the ledger shows no move for it.
- **What it did.** The first offer is "Move it to Saturday", though Errand has only ever been on a
  Saturday. Agreeing moves it from the 13th to the 6th without saying so. "What you'd be agreeing to"
  then lists "Move it to Saturday" for a commitment that's exactly as it was asked for.

### Bug 3: on a phone, a miss can cover a kept trip so that it can't be pressed

- **Input.** Give the partner a dentist and then a meeting, both in Kinlorran on the first Tuesday,
  10:30 to 13:00. Open the verdict 360 or 390 pixels wide, and press the trip on 2 February.
- **Right answer.** The dentist's trip opens. README.md says "Press any trip in the calendar for its
  connections", and the page says so too.
- **What it did.** Part of the bar shows, but every point along it belongs to the lost meeting, which
  has no link to the dentist. In a window 1280 wide, 2 of the bar's 21 pixels open the trip. It can
  still be reached by "Journeys" on the dentist's card.

### For the owner to decide

1. **Should a stay that runs past the 28th be tried against the weekly dates that it covers?** The
   partner works in Ardvane every Tuesday, 11:00 to 14:00, and has a stay in Glasgow from 14:00 on the
   fourth Saturday to 10:00 four days later. Each has 2 extra nights agreed. The verdict is "Yes, if
   you bend as you've said.", though the partner is in Glasgow on Tuesday 30 June and Tuesday 2 March.
   The same stay in the third week is lost for the clash, and the headline is "Not without giving
   something up." A stay's nights and relief count beyond the four weeks, but its clashes don't.
