# Could We Live There

An interview for doctors who are thinking of a post on Hallasay, a made-up Scottish island. It asks
who would come, and about a partner's work, schooling and regular visits to the mainland. Each
commitment is tried against the ferry, bus and coach timetables, the duty rota and the winter's
gales. Where one fails, the page shows why and offers the bends that would help. The verdict
describes four weeks of June and four of February: nights away, relief cover, and what can't be kept.

Press **Begin the interview**, or **See an example** to go straight to a verdict. Press any trip, miss
or online date in the calendar for its connections. Where they're crowded, the marks are stacked
under the trips. Answers are saved in the browser, and sent nowhere.

    stet run --watch    # serves it at http://127.0.0.1:8080
    stet test           # needs Node 22.15 or later, and Chromium
    stet prove
    stet release        # writes site/dist; the host has to serve index.html for unknown paths

It's written in Stet, whose pages are experimental. It has only been tried in Chromium.

## Going on from one date to the next

Each person is followed separately. Where the trip for a date would overlap one that they already
have, they go on from one date to the next, and two trips can become one. Whoever can get home
between two dates still does. Each leaves by the latest services for their first date, and comes
home by the earliest after their last, so a date's travellers needn't set out or return together.

- **Time.** In one place, there are 10 minutes from the end of one commitment to the start of
  another. Between places they take the first buses and coaches, with the walk at both ends and the
  boarding times. Exactly enough time is enough. One commitment's own dates need no gap.
- **The younger children.** On each of their trips, one adult takes all the same services, and no
  others. A date that would break this isn't kept, whoever it's for, even if a later one would mend it.
- **Extra nights** are counted on the trips that a commitment would make alone, leaving out any night
  on which all its travellers are already away for commitments above it. Its nights in the ledger
  leave those out too. Its relief there is every shift that those trips overlap, shared or not.
- **A night's cause** goes by all of that person's dates on the trip. Relief and sitters go by where
  each person really is.
- **Opening a kept date** shows each traveller's whole trip, and people with the same services and
  dates are shown together. A date that isn't kept shows the trip that it would make alone. The
  calendar has one bar for each person's trip, and the trip lists its dates. The chart still draws
  other services faintly behind those that are taken.
- **A reason names the other commitment,** and says that the two are at the same time, that there's
  too little time between them, or that the younger children would be left without an adult.

## Swapping a weekend on call

The post's rota has the first and third weekends on call. A swap is a bend that names either or both,
for June and February alike. The other doctor takes that weekend's three shifts, from Friday 17:30 to
Monday 08:30, and the applicant takes theirs a week later. It uses no relief, and no other shift moves.

- **A swap never changes how many weekends the applicant has in a month,** and no weekend is swapped
  unless they've agreed to it.
- **It lasts while its commitment is tried,** even if the doctor no longer goes to that one. The
  weekend is then free for every commitment, above or below, and is swapped once however many name it.
- **One swap is offered at most,** besides the other offers, where it would keep more dates of a
  commitment that the doctor goes to. That may be by freeing relief that another commitment takes.
- **The offer names only weekends that help,** and none that's already swapped. A weekend helps if
  fewer dates would be kept without it, in the two months together, or if only the relief in the
  offer would make them up. Saving relief isn't enough by itself, and no swap is offered that
  bending less would beat.
- **The offer has the nights and relief that the swap's own dates need.** It adds none for a date
  away from those weekends that they'd keep without a swap, which is left to the next question. It's
  never combined with other days or hours, and takes its place among the offers by the dates it keeps.
- **A second swap for one commitment stands beside the first,** and each is taken back by itself.

## Doing a date online

Once online is agreed, a date that no trip can keep is done online, unless its hours are taken.

- **It takes up its hours, for everyone it's for.** It can't overlap their dates for another
  commitment, kept or online. The higher commitment wins, and the other date is lost for being at the
  same time.
- **It needs no gap or travelling time,** and can be done from anywhere, even a ferry.
- **It's only offered where it would save a date.** Once it's agreed, other bends are offered for the
  dates that are still lost. Any offer warns of another commitment's online date that it would cost.

## Limits

The owner has settled that these stay as they are. Some of them can change the headline.

- **Relief is only shared downward.** A trip that hasn't agreed to relief may use a shift that's
  booked for a commitment above it, and not for one below. Agreeing to relief keeps the date.
- **No gale comes without warning.** Everyone leaves early or stays at home, so February shows the
  best that could be done.
- **The order of commitments can matter on the younger children's trips,** even where no dates clash.
  A date can be lost for leaving them without an adult, though another order would keep it.
- **A stay that runs past the 28th** isn't tried against dates beyond the four weeks.
- **Sitters by day aren't looked at.** Only midnights are.
- **An adult at work still counts as with the younger children,** if they take the same services.
- **A reason doesn't point to an unused swap,** even where taking that back would keep the date.
- **A half-filled form isn't kept.** Escape, Back or a reload drops it without asking, and so does
  unticking its partner or teenager in another tab.
- **A bend that no longer does anything is still shown.** If the partner stops coming, the ledger can
  still say "let the others go without you", and a yes still mentions bends.
- **Suggested hours** don't steer around other commitments. They can gain overall and keep fewer
  dates in one month, and for a stay of several days they don't repeat "2 days later".
- **Saved answers that were edited by hand** aren't checked for a repeated id. Two commitments with
  one id are each shown the other's dates.

## Walking and boarding

The walk between stop and door takes 10 minutes in both directions, in Ardvane, Kinlorran and
Glasgow. The boarding time comes on top: 20 minutes for the ferry, and 10 for the bus or the coach.
Reaching the stop exactly at boarding time is soon enough, so the 15:20 ferry means leaving the door
by 14:50. A change between services takes only the boarding time. Dates kept, nights, relief,
reasons and suggested hours all go by this, and so do hours that were agreed and saved earlier.

Hours are suggested for a month only if its printed timetable serves them on at least one of the
commitment's dates, with the walk both ways and no more extra nights than the offer allows. The offer
shows how many dates they'd keep. It's judged by both months together, so it can keep fewer in one.
Suggested hours are never under half of those first asked for.

## What the brief left open

- **The days of one commitment share a trip** when there's no getting home between them. A night
  isn't an extra one if a later date on that trip takes it anyway, as with night shifts around a gale.
  A date that clashes with another commitment doesn't stop the trip from staying on for a later one.
- **Commitments are tried in the applicant's order,** and their dates from first to last. A kept date
  is never given up for a later one. The page doesn't search for the best mix, and "can't be kept"
  means on those terms and the bends agreed.
- **Gales are forecast in time** to leave early or stay at home. Nobody is stranded by surprise, and
  June has no cancellations. Nobody takes a car.
- **Relief is booked by the whole shift,** for surgeries as well as on call. The post pays for four a
  month, and a relief doctor can always be found.
- **A night away** is one on which someone isn't on the island at midnight. All of a trip's nights
  and relief count toward its month, even those just before or after it.
- **Nothing bends unless the applicant agrees.** Until then a trip may take no extra nights and no
  relief, though it may use a shift that's already covered for a commitment above it. A date that's
  done online is counted apart from both those kept and those missed.
- **An offer warns of what it would cost another commitment:** dates, or more relief as the ledger
  counts it, with the shifts before and after for each month in which they rise. A warning doesn't
  change which offers are made, or their order.
- **An offered move names the week** unless that's both the one it's in now and the one first asked
  for. A move back to the days and weeks first asked for says so. Agreeing to it leaves no move, and
  keeps the other bends.
- **A commitment is set aside,** and not deleted, while nobody that it names is coming. If the
  younger children are coming and the adult who'd take them isn't, their visit can't be tried, and
  the verdict asks who'd take them in place of a yes or a no.
- **A form only replaces the commitment that it showed.** If another tab has changed or removed that
  one in the meantime, the form's is saved as a new commitment, and the page says so.
- **Nights that need a sitter** are reported, and don't rule a trip out.

## The rules, and what's proved

1. **Every trip called possible has a way there, on and back.** Each traveller to a kept date has a
   trip from the island, through each of its dates and home, on services in that season's printed
   timetable. There's time for each walk and each boarding, and no ferry that's taken is at sea in one
   of the chosen winter's gales. No other way to the first date leaves later, and none from the last
   gets home sooner. Nobody is on two trips at once, and one person's dates for different commitments
   are at least 10 minutes apart if both are kept. **Nobody has dates for two commitments at the same
   time,** whether they're kept or done online.
2. **The doctor is never off the island on duty without cover.** Whenever the doctor is away and has
   a duty, by the first screen's rota and the swaps agreed, that shift is on the verdict's list of
   relief. Each shift on the list is needed for a commitment that has agreed to relief, and the list
   is within the month's limit. **The younger children never travel without an adult:** on each of
   their trips, one adult takes exactly the same services.
3. **Nights away are counted exactly.** A person's nights are the midnights between the ferry out and
   the ferry home, each counted once. So are the nights with someone away. No trip takes a night that
   its dates could do without. A night is called planned if one of the trip's dates lasts until that
   midnight. If not, it's forced by the timetable when one of them would take it even with no gales,
   and otherwise by cancellations, which never happens in June.

   A sitter is needed just when the younger children are home at midnight, and no adult is home and
   off call. That covers the four weeks, and any night beside them on which an adult is away.
4. **Each date that's asked for is answered exactly once,** as kept, online or lost, and no other
   is. Its days, hours, place and travellers are the commitment's, changed only by the bends agreed.
   A kept date is within the extra nights agreed, counted as "Going on" says above, so a trip that
   serves several commitments can take more. A date is only called online if that was agreed, and
   neither the doctor nor the younger children have to be there.
5. **No date is given up needlessly.** A date is kept if a trip could keep it, alone or with other
   dates of that commitment, within the timetable, the nights and relief agreed and the relief that's
   left, and without costing a date that is kept or another commitment's online one. It only costs
   another commitment's date if someone is needed at both at once, or can't get from one kept date to
   the other. The exception is a trip that would join another while the younger children are on it,
   or are away at the same time. Where rule 4 allows online, a date is only lost if one of its
   people has another commitment's date in its hours, kept or online.
6. **The headline is true to the dates.** It doesn't say yes for a month with a lost date, or warn
   of a loss when there's none. Nor does it say yes, or that there are no ties, while a commitment
   that names someone who's coming is untried. A yes mentions bends just when one has been agreed,
   other than missing a date. The totals kept, online and lost are the sums of the dates.
7. **Saving a form overwrites nothing but the commitment that it showed,** and not even that if
   another tab has changed more than its bends. Changing more than its name takes back its bends.
   That the form does replace it, with its bends if only the name is new, is only tested.
8. **Each month has two weekends on call, and none is swapped unless that was agreed.** The applicant
   is on call for the first weekend, or for the second instead if a commitment that's tried has
   swapped it. The same goes for the third and the fourth. All their other duties, in the month and
   the week on each side, are those of the post's own rota.

That each trip can be made, that nobody has two dates at once, that the doctor has cover and that the
younger children have an adult are claims on the `Diary` type, in site/src/rules/diary.stet, so no
planner can break them. The `Outlook` type ties both months to the answers, and
site/src/rules/promises.stet follows the rules from there to what the verdict is given to draw.

Where the proofs stop:

- They begin at the saved answers and the timetables' rows, and end before anything is worded or
  drawn. Reading a time such as "08:30" is only tested.
- They don't rule out a crash. That the timetables reach far enough for every stay, so that the
  planner never runs off their end, is only tested.
- Each trip is proved to allow at least the minutes that the screens give for boarding, for the bus
  and the coach, and between two commitments. That the planner asks for no more is only tested, and
  "no other way", "could do without" and "needlessly" in rules 1, 3 and 5 depend on that.
- Rules 4 and 5 are about the commitments that are tried, and not one that's set aside or has no
  adult to go with the younger children.
- Rules 4 and 5, and what rule 1 says of two commitments, suppose that no two have the same id.
  Adding, changing, removing, undoing and bending are proved to keep that. Dragging, the example and
  starting again are only tested, after each event of every page test. Saved answers that were edited
  by hand aren't checked for it.
- Rule 5 goes by the finished month. It doesn't say which of two commitments wins a clash or the
  last relief, or that no other mix would keep more. That a trip with no relief of its own may use a
  shift that's already covered is only tested, and so is keeping the joined trips that rule 5 leaves
  out.

## What's only tested

- That commitments are tried in the applicant's order and dates from first to last, that the services
  between two dates are the first ones, where each shift begins and ends, and the nights and relief
  in each line of the ledger. A slow planner with its own journeys and rota has to give the same
  month, with the same online dates and the same services for each person, for households of all eight
  shapes with up to forty commitments. Generated households are also followed leg by leg.
- That there's time to board between one trip's ferry home and the next one's ferry out.
- Turning the form into a commitment, the place that Undo puts one back in, and where each night is
  spent.
- Which bends are offered, and the months that each would give. Given those months, an offer is
  proved to name just the other commitments that would keep fewer dates or lose more in either, and
  to find just the rises in another's line of relief. On generated households, planned afresh for each
  try, the page has to show those rises, and online has to be offered just when it saves a date. A swap
  has to be offered if one gains a date, and to need the nights and relief that come with it. Which
  weekends it names is tested on examples.
- The reasons given, and the commitment that they name. On generated households, they have to agree
  with the month's list of relief, and name a commitment that's above their own.
- The words of a move, for every pair of weeks. That a move back leaves no move, and keeps the other
  bends, is proved.
- Suggested hours. A day's earliest start and latest end are proved to leave time for the walk.
  Fitting hours to them is only tested, on generated schedules, where they have to keep a date.
- All that's drawn, and who's shown together. Page tests read back the figures, lists, chart and
  calendar against answers worked out by hand, and the minutes and rota that the proofs go by. They
  try a half-filled form, two tabs, a phone and random clicks. Every commitment that's tried has to
  have its line in the ledger, on screen and in print, with up to 130. The rest of the printout, and
  dark mode, have only been looked at.
- That everything in the calendar can be pressed. The stacking is proved to keep marks clear of each
  other and of the trips. That the buttons as drawn don't overlap is tested on generated households,
  from 320 to 1280 pixels wide.

## The code

In site/src, rules/ has the rules, with no vars or views, and rules/proofs/ has their longer lemmas.
A `Booking` is the trip that a commitment would make alone, and a `Tour` is the whole trip that one
person really makes. A person's tours are proved to be away for just the minutes of their bookings.
A `Miss` is a date that no trip keeps, and is lost unless the diary has an `OnlineDate` for it.
words/ puts their results into sentences, interview.stet keeps the answers, and views/ draws them.

The page uses Stet's look, icons, dialogs, toasts, tabs, tooltips, data table and sortable list. It
leaves the range slider, since a stay that runs overnight can end at an earlier hour than it starts.
The calendar and the trip chart are drawn by hand, as they're scaled by time and Stet has no part
for charts here.
