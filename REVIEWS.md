# Reviews

## 9 January 2027, at 22b6825

### What was tried

- The built page in Chromium, on 200 random households with swaps. A separate checker read back
  3,131 trips, and the nights, relief and sitters, against the timetables screen and its own rota.
  It found nothing wrong.
- 20,000 generated interviews, agreeing to offers at random. No offer was blank or repeated, and each
  but the last lost fewer dates. No swap named an idle weekend, or was missing where it would have
  gained a date by itself.
- Double clicks on Remove, Undo, Take back and Agree, reordering past a commitment that's set aside,
  odd names, and full storage, which the page warns of. Forty daily commitments took 3 s at worst.
- The repeated key in AgreedBends, which `stet test` notes. It only shows in the form's tests, where
  one makes up saved answers, and no way to cause it from the page was found.

### Bug: the ledger stops at 25 commitments, and doesn't say so

- **Input.** Any 26 or more commitments. For example, add 25 errands for the partner, and then Choir:
  the doctor in Ardvane on the first and third Saturdays, 11:00 to 12:00. Agree to swap both weekends
  for Choir, and open the verdict.
- **Right answer.** "What you'd be agreeing to" has 26 lines, and the last is Choir with its swap.
  The ticket says that a swap is listed in the ledger like any other bend. The page sets no limit on
  commitments, and README.md speaks of households with forty.
- **What it did.** The ledger has the first 25, on screen and in print, with no count, note or way
  to the rest. Choir and its swap aren't in it, though the headline is "Yes, if you bend as you've
  said." and both months count on that swap. With 30 or 51 commitments there are still 25 lines.

### For the owner to decide

README.md allows each of these, but they could mislead an applicant. The whole household is coming,
in an ordinary winter with 4 relief shifts. The limits that the owner has settled aren't repeated.

1. **Should the verdict say when the younger children need a sitter by day?** The doctor and the
   partner go to Ardvane on the second Saturday, 11:00 to 14:00. No adult is on the island from 06:40
   to 18:05 in June. The verdict is "Yes, just as you live now.", with no word of a sitter, since
   only midnights are looked at.
2. **Should the order of two commitments turn a yes into a no, when they don't clash?** In Ardvane in
   the fourth week, the partner sings on Saturday from 17:00 to 18:00, with 1 extra night agreed. The
   partner and the younger children have a gala on Saturday and Sunday, 11:00 to 12:00, with 2. With
   the gala first, every date is kept. With it second, its Saturday is lost because "the younger
   children would be left without an adult", and the headline is "Not without giving something up."
   This is the case that rule 5 leaves out.
3. **Should a swap's offer show the relief that it costs another commitment?** Take "Weekend with
   parents", with relief and 2 extra nights agreed, and then Choir. Choir's swap is offered as "2 of 2
   kept" in both months, with no relief and no warning. Agreeing takes June's relief from 0 shifts to
   3, and February's from 1 to 4, since the parents' weekend is now on call.
4. **Should a reason say when a swap is what loses a date?** The doctor has a club in Ardvane on the
   second Saturday, 11:00 to 12:00. Another commitment has swapped the first weekend, and the doctor
   no longer goes to that one. The club is lost for "no cover", and is offered another week or relief.
   Nothing says that taking back the unused swap would keep it for nothing.
5. **Is an adult who's at work looking after the children?** In Ardvane on Tuesday 2 February, the
   partner works from 10:00 to 14:50, and takes the younger children to the dentist from 09:35 to
   09:50. Both are kept, since they share the ferries, though the children wait out the working day.
