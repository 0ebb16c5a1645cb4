# Could We Live There

An interview for doctors who are thinking of a post on Hallasay, a made-up Scottish island. It asks
who would come, and about a partner's work, schooling and regular visits to the mainland. Each
commitment is tried against the ferry, bus and coach timetables, the duty rota and the winter's
gales. Where one fails, the page shows why and offers the bends that would help. The verdict
describes four weeks of June and four of February: nights away, relief cover, and what can't be kept.

Press **Begin the interview**, or **See an example** to go straight to a verdict. Press any trip in
the calendar for its connections. Answers are saved in the browser, and sent nowhere.

    stet run --watch    # serves it at http://127.0.0.1:8080
    stet test           # needs Node 22.15 or later, and Chromium
    stet prove
    stet release        # writes site/dist; the host has to serve index.html for unknown paths

It's written in Stet, whose pages are experimental. It has only been tried in Chromium.

## Walking and boarding

The walk between stop and door takes 10 minutes in both directions, in Ardvane, Kinlorran and
Glasgow. The boarding time comes on top: 20 minutes for the ferry, and 10 for the bus or the coach.
Reaching the stop exactly at boarding time is soon enough, so the 15:20 ferry means leaving the door
by 14:50. A change between services takes only the boarding time. Dates kept, nights, relief,
reasons and suggested hours all go by this, and so do hours that were agreed and saved earlier.

Hours are suggested for a month only if its printed timetable serves them on at least one of the
commitment's dates, with the walk both ways and no more nights away than the offer allows. The offer
shows how many dates they'd keep.

## What the brief left open

- **Each trip serves one commitment,** from home and back. Two commitments that need the same person
  at once clash, even where one clever trip could do both, so the page can be too gloomy. The days
  of one commitment do share a trip when there's no getting home between them. A night isn't an
  extra one if a later date on the same trip takes it anyway, as with night shifts around a gale.
- **Commitments are tried in the applicant's order,** and their dates from first to last. The page
  doesn't search for the best mix, and "can't be kept" means on those terms and the bends agreed.
- **Gales are forecast in time** to leave early or stay at home. Nobody is stranded by surprise, and
  June has no cancellations. Nobody takes a car.
- **Relief is booked by the whole shift,** for surgeries as well as on call. The post pays for four a
  month, and a relief doctor can always be found.
- **A night away** is one on which someone isn't on the island at midnight. All of a trip's nights
  and relief count toward its month, even those just before or after it.
- **Nothing bends unless the applicant agrees.** Until then a trip may take no extra nights and no
  relief. A date that's done online is counted apart from both those kept and those missed.
- **Nights that need a sitter** are reported, and don't rule a trip out.

## The rules, and what's proved

The first two are claims on the `Diary` type, in site/src/rules/diary.stet, so no planner can break
them. Proofs are about calls that return.

1. **Every trip called possible has a way there and a way back.** It's proved that each date called
   kept has a trip from the island to the place and home, on services in that season's timetable,
   with time to board at each change. There's time to walk to the door before it starts, and to
   leave when it ends, walk to the stop and be there by boarding time. No such ferry is at sea in a
   gale. It's also proved that no other such trip leaves later or gets home sooner, and that the
   search finds a trip whenever there is one.
2. **The doctor is never off the island on duty without cover.** It's proved that every shift with a
   minute of the doctor's absence in it has relief, that no other shift has, and that the relief is
   within the month's limit. Nobody is on two trips at once.
3. **Nights away are counted exactly.** It's proved that a person's list of nights has each midnight
   between the ferry out and the ferry home, once, and no others.

## What's only tested

- Turning the printed timetables, gales and rota into dated services and shifts, and a commitment
  and its bends into dates and travellers. Generated households are followed leg by leg, and checked
  against a second statement of the rota.
- Whether a night is planned, or forced by the timetable or by cancellations. That's compared with a
  slow model, which finds its journeys another way.
- Which bends are offered, the reasons given, the sitter nights, and the totals across people and
  commitments. The headline is proved not to say yes while those totals show a loss.
- Suggested hours. A day's earliest start and latest end are proved to leave time for the walk.
  Fitting hours to them is only tested, on generated schedules, where they have to keep a date.
- All that's drawn. Page tests read back the figures, lists, chart and calendar against answers
  worked out by hand, and try a half-filled form, two tabs, a phone and random clicks. The printout
  and dark mode have only been looked at.

## The code

In site/src, rules/ has the rules, with no vars or views. words/ puts their results into sentences,
interview.stet keeps the answers, and views/ draws them.

The page uses Stet's look, icons, dialogs, toasts, tabs, tooltips, data table and sortable list. It
leaves the range slider, since a stay that runs overnight can end at an earlier hour than it starts.
The calendar and the trip chart are drawn by hand, as they're scaled by time and Stet has no part
for charts here.
