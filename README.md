# Could We Live There

This page interviews a doctor who is thinking of a post on Hallasay, a made-up Scottish island. It
asks who would come, and what they'd still have to go to the mainland for. It tries those things
against the ferry, bus and coach timetables, the doctor's duties and the winter's gales, and then
describes four weeks of June and four of February. It has no server. Answers are saved in the
browser, and are sent nowhere.

## Its words

- The **household** is the doctor and whoever comes too: a partner, a teenager and the younger
  children. The doctor is the one who answers, and the page calls them "you".
- A **commitment** is something regular on the mainland, such as a job, a school or a visit. It says
  who goes, where, on which days and weeks, and at what hours. Commitments are listed in the order
  that the doctor chooses, so one is **above** or **below** another.
- A **date** is one time that a commitment comes round. A job on Tuesdays has four dates in a month.
  A date that runs overnight is a **stay**.
- A **service** is one sailing of the ferry, or one run of the bus or the coach. The ferry goes to
  Ardvane, the bus from there to Kinlorran, and the coach from there to Glasgow. The **printed
  timetable** has every service of a season. In February, a **gale** cancels some sailings, and the
  doctor chooses whether the winter is mild, ordinary or wild.
- A **trip** takes someone from the island to one or more dates, and home again.
- A date is **kept** if a trip takes its people to it. If not, it's either done **online** or
  **lost**. The page says that a lost date is "missed", or "can't be kept".
- A **night away** is one on which someone isn't on the island at midnight. An **extra night** is a
  night away that the dates themselves don't last through.
- The **rota** is the doctor's duties, each of which is a **shift**. There's surgery from Monday to
  Thursday. The doctor is on call on Monday and Wednesday nights, and on the first and third
  weekends.
- **Relief** is a visiting doctor, who is booked to take a shift while this one is away.
- A **sitter** looks after the younger children on a night when no adult can.
- A **bend** is a change that the doctor agrees to for one commitment. It can allow extra nights,
  book relief, change the hours, move it to other days or weeks, let the others go without the
  doctor, do it online, or accept missing it. It can also be a **swap**, which exchanges a weekend
  on call with the island's other doctor.
- An **offer** is one or more bends that the page suggests for a commitment that loses a date.
- The **verdict** is the last screen. Its **headline** answers the page's question, and it gives
  each month's figures and calendar. Below those is the **ledger**, a table headed "What you'd be
  agreeing to", which has a line for each commitment with its bends, dates, nights and relief.

## Running it

It's written in Stet, whose pages are experimental, and it has only been tried in Chromium.

    stet run --watch    # serves it at http://127.0.0.1:8080
    stet test           # needs Node 22.15 or later, and Chromium
    stet prove
    stet release        # writes site/dist; the host has to serve index.html for unknown paths

To go straight to a verdict, press **See an example**. Or try this short interview, in a browser
that has no answers saved.

1. Press **Begin the interview**, tick **A partner**, and press **Next: your partner's work**.
2. Press **Office days**, and then **Save**. The page says "8 of 8 kept" for June and "0 of 8 kept"
   for February, when the first boat is too late and the last is too early.
3. Press **Next: regular visits**, then **Training day**, and then **Save**. This one is the
   doctor's, and it says "0 of 1 kept" for both months, since Thursday has a surgery.
4. Press **Next: what could bend**. For Office days, choose **Stay over for up to 3 extra nights a
   trip**, and press **Agree to this**.
5. For Training day, choose **Book a relief doctor, and stay over for up to 1 extra night a trip**,
   and press **Agree to this**.
6. Press **Next: the verdict**. The headline is "Yes, if you bend as you've said.", and these are
   the figures.

| | June | February |
|-|-|-|
| Nights with someone away | 0 | 13 |
| Relief shifts needed | 2 | 2 |
| Dates that can't be kept | 0 | 0 |

Press any trip, online date or lost date in the calendar to see its connections.

## The rules

A rule that begins with **Proved** holds for every household, as far as "What is proved" says below.
Take every other rule as only tested.

### Getting there and back

- **Proved:** Every trip called possible has a way there, on and back. Each traveller to a kept date
  has a trip from the island, through each of its dates and home, on services in that season's
  printed timetable. There's time for each walk and each boarding, and no ferry that's taken is at
  sea in one of the chosen winter's gales.
- **Proved:** No other way to a trip's first date leaves later, and none from its last gets home
  sooner.
- The walk between stop and door takes 10 minutes in both directions, in all three places. The
  boarding time comes on top, and is 20 minutes for the ferry and 10 for the bus or the coach. A
  change between services takes only the boarding time.
- Exactly enough time is always enough, so the 15:20 ferry means leaving the door by 14:50. These
  minutes apply to everything, including hours that were agreed and saved.
- Nobody takes a car, and June has no cancellations.

### Trying the commitments

- Commitments are tried in the doctor's order, and the dates of each from first to last. A kept date
  is never given up for a later one. The page doesn't search for the best mix, so "can't be kept"
  means in that order and with the bends agreed.
- Nothing bends unless the doctor agrees. Until then, a trip may take no extra nights and may book
  no relief.
- **Proved:** Each date that's asked for is answered exactly once, as kept, online or lost, and no
  other is. Its days, hours, place and travellers are the commitment's, changed only by the bends
  agreed.
- **Proved:** No date is given up needlessly. A date is kept if a trip could keep it, alone or with
  other dates of that commitment, within the timetable, the nights and relief agreed and the relief
  that's left, and without costing a date that is kept or another commitment's online one. It only
  costs another commitment's date if someone is needed at both at once, or can't get from one kept
  date to the other. The exception is a trip that would join another while the younger children are
  on it, or are away at the same time.
- The dates of one commitment share a trip when there's no getting home between them. A date that
  clashes with another commitment doesn't stop the trip from staying on for a later one.
- A commitment is set aside, and not deleted, while nobody that it names is coming. It isn't tried.

### Going on from one date to the next

- Each person is followed separately, and goes home between two dates if they can. Where the trip
  for a date would overlap one that they already have, they go on from one date to the next, and the
  trips become one. So a date's travellers needn't set out or return together.
- Between two places, they take the first buses and coaches. In one place, 10 minutes between two
  commitments is enough, and one commitment's own dates need no gap.
- **Proved:** Nobody is on two trips at once, and one person's kept dates for different commitments
  are at least 10 minutes apart.

### The younger children

- **Proved:** The younger children never travel without an adult. On each of their trips, one adult
  takes exactly the same services.
- A date that would break that rule isn't kept, whoever it's for, even if a later date would mend
  it.
- If the younger children are coming and the adult who'd take them isn't, their visit can't be
  tried. The verdict then asks who'd take them, in place of a yes or a no.
- **Proved:** A sitter is needed just when the younger children are home at midnight, and no adult
  is home and off call. That covers the four weeks, and any night beside them on which an adult is
  away.
- Nights that need a sitter are reported, and don't rule a trip out.

### Nights away

- **Proved:** A person's nights away are the midnights between the ferry out and the ferry home,
  each counted once. So are the nights with someone away. No trip takes a night that its dates could
  do without.
- **Proved:** A night is called planned if one of that person's dates on the trip lasts until its
  midnight. If not, it's forced by the timetable when one of those dates would take it even with no
  gales. Otherwise it's forced by cancellations, which never happens in June.
- Extra nights are counted on each trip that a commitment would make alone. A night isn't extra if
  any date of that trip takes it anyway, as with night shifts around a gale. Nor is it extra if all
  the travellers are already away for commitments above, and the commitment's nights in the ledger
  leave those out too.
- **Proved:** A kept date is within the extra nights agreed, counted in that way. So a trip that
  serves several commitments can take more.
- All of a trip's nights and relief count toward its month, even those just before or after it.

### Relief

- Relief is booked by the whole shift, for surgeries as well as on call, and goes by where the
  doctor really is. The post pays for four shifts a month, though the page lets the doctor try
  another limit. A relief doctor can always be found.
- **Proved:** The doctor is never off the island on duty without cover. Whenever the doctor is away
  and has a duty, by the rota and the swaps agreed, that shift is on the verdict's list of relief.
  Each shift on the list is needed for a commitment that has agreed to relief, and the list is
  within the month's limit.
- A commitment's relief in the ledger is every shift that the trips it would make alone overlap,
  whether or not another commitment shares the shift.

### Swapping a weekend on call

- A swap names the first weekend, the third or both, for June and February alike. The other doctor
  takes that weekend's three shifts, from Friday 17:30 to Monday 08:30, and this one takes theirs a
  week later. It uses no relief.
- **Proved:** Each month has two weekends on call, and none is swapped unless that was agreed. The
  doctor is on call for the first weekend, or for the second instead if a commitment that's tried
  has swapped it. The same goes for the third and the fourth. All the other duties, in the month and
  the week on each side, are those of the post's own rota.
- A swap lasts while its commitment is tried, even if the doctor no longer goes to that one. The
  weekend is then free for every commitment, above or below, and is swapped once however many name
  it.
- A second swap for one commitment stands beside the first, and each is taken back by itself.

### Doing a date online

- **Proved:** A date is only done online if that was agreed, and neither the doctor nor the younger
  children have to be there. Where that's so, a date that no trip keeps is only lost if one of its
  people has another commitment's date in its hours, kept or online.
- **Proved:** Nobody has dates for two commitments at the same time, whether they're kept or online.
- Where two such dates overlap, the higher commitment wins and the other date is lost.
- An online date needs no gap or travelling time, and can be done from anywhere, even a ferry.

### Offers

- The page asks about each commitment that loses a date, until the doctor agrees to miss it. That
  includes one that's already online, for the dates that it still loses.
- The last offer is always to miss it. Every other offer, including online, has to save a date. An
  offer shows how many dates it would keep, and is judged by both months together.
- Hours are suggested for a month only if its printed timetable serves them on at least one of the
  commitment's dates, with the walk both ways and no more extra nights than the offer allows.
- Suggested hours are never under half of those first asked for. Exactly half is allowed.
- An offered move names the week, unless that's both the one it's in now and the one first asked
  for. A move back to the days and weeks first asked for says so.
- **Proved:** Agreeing to a move back leaves no move, and keeps the other bends.
- At most one swap is offered, besides the other offers, where it would keep more dates of a
  commitment that the doctor goes to. That may be by freeing relief that another commitment takes.
  It's never combined with other days or hours, and takes its place among the offers by the dates it
  keeps.
- A swap's offer names only weekends that help, and none that's already swapped. A weekend helps if
  fewer dates would be kept without it, or if only the relief in the offer would make them up.
  Saving relief isn't enough by itself, and no swap is offered that bending less would beat.
- A swap's offer has the nights and relief that the swap's own dates need. It adds none for a date
  away from those weekends that they'd keep without a swap, which is left to the next question.
- An offer warns of each other commitment that would keep fewer dates or lose more, including a date
  that's now online. It also warns of each that would take more relief as the ledger counts it, with
  the shifts before and after for each month in which they rise. A warning doesn't change which
  offers are made, or their order.

### The verdict

- **Proved:** The headline is true to the dates. It doesn't say yes for a month with a lost date, or
  warn of a loss when there's none. Nor does it say yes, or that there are no ties, while a
  commitment that names someone who's coming is untried. A yes mentions bends just when one has been
  agreed, other than missing a date.
- **Proved:** The totals kept, online and lost are the sums of the dates, so an online date is
  counted apart from both the others.
- The ledger has every commitment that's tried, on screen and in print.
- The calendar has one bar for each person's trip, and a mark for each date that's online or lost.
  Where they're crowded, the marks are stacked under the bars, so that each can be pressed.
- Opening a kept date shows each traveller's whole trip and lists its dates. People with the same
  services and dates are shown together. A date that isn't kept shows the trip that it would make
  alone.
- When another commitment is why a date isn't kept, the reason names it. It says that the two are at
  the same time, that there's too little time between them, or that the younger children would be
  left without an adult.

### Changing a commitment

- **Proved:** Saving a form overwrites nothing but the commitment that it showed, and not even that
  if another tab has changed more than its bends. Changing more than its name takes back its bends.
- The form replaces that commitment, and keeps its bends if only the name is new. If another tab has
  changed or removed it in the meantime, the form's is saved as a new one, and the page says so.

## Limits

Some of these can change the headline.

- **Relief is only shared downward.** A trip that hasn't agreed to relief may use a shift that's
  booked for a commitment above it, and not for one below. Agreeing to relief keeps the date.
- **No gale comes without warning.** Everyone leaves early or stays at home, and nobody is stranded,
  so February shows the best that could be done.
- **The order of commitments can matter on the younger children's trips,** even where no dates
  clash. A date can be lost for leaving them without an adult, though another order would keep it.
- **A stay that runs past the 28th** isn't tried against dates beyond the four weeks.
- **Sitters by day aren't looked at.** Only midnights are.
- **An adult at work still counts as with the younger children,** if they take the same services.
- **A reason doesn't point to an unused swap,** even where taking that back would keep the date.
- **A half-filled form isn't kept.** Escape, Back or a reload drops it without asking, and so does
  unticking its partner or teenager in another tab.
- **A bend that no longer does anything is still shown.** If the partner stops coming, the ledger
  can still say "let the others go without you", and a yes still mentions bends.
- **Suggested hours don't steer around other commitments.** They can gain overall and keep fewer
  dates in one month, and for a stay of several days they don't repeat "2 days later".
- **Saved answers that were edited by hand aren't checked for a repeated id,** which is the number
  that tells commitments apart. Two commitments with one id are each shown the other's dates.

## What is proved

`stet prove` proves each rule that's marked above. In short, they say that:

1. Every trip has a way there, on and back, and nobody has two dates at once.
2. The doctor is never away on duty without cover, and the younger children never travel alone.
3. Nights away, their causes and the nights that need a sitter are counted exactly.
4. Each date is answered exactly once, and only bends as was agreed.
5. No date is given up needlessly, in person or online, but for the younger children's exception.
6. The headline and the totals are true to the dates.
7. Saving a form overwrites no other commitment.
8. Each month has two weekends on call, swapped just as was agreed.

The rule about a move back is proved too, as are three parts of rules that are otherwise tested.
Given the months that an offer would bring, its warnings are worked out exactly. A day's earliest
start and latest end, which suggested hours are fitted to, leave time for the walk. The calendar's
stacking keeps marks clear of each other and of the bars.

The proofs stop at these places.

- They begin at the saved answers and the timetables' rows, and end before anything is worded or
  drawn.
- They don't rule out a crash.
- Each trip is proved to allow at least the minutes that the screens give for boarding, for the bus
  and the coach, and between two commitments. That the page asks for no more is only tested, and "no
  other way", "could do without" and "needlessly" depend on that.
- Points 4 and 5 are about the commitments that are tried, and not one that's set aside or has no
  adult to go with the younger children.
- Points 4 and 5, and what point 1 says of two dates, suppose that no two commitments have the same
  id. Adding, changing, removing, undoing and bending are proved to keep that so.
- Point 5 goes by the finished month. It doesn't say which of two commitments wins a clash or the
  last relief, or that no other mix would keep more.

## What is only tested

- **Which date wins.** This covers the order in which commitments and dates are tried, the services
  between two dates, where each shift begins and ends, sharing relief, the exception in point 5, and
  the nights and relief in the ledger. A slow planner with its own journeys and rota has to give the
  same month, with the same online dates and the same services for each person. It's tried on
  households of all eight shapes, with up to forty commitments. Generated households are also
  followed leg by leg.
- **Times.** Tests read a time such as "08:30", and check that there's time to board between one
  trip's ferry home and the next one's ferry out. They also check that the timetables reach far
  enough for every stay, which would otherwise crash the page.
- **Changing the answers.** Tests turn the form into a commitment, and check the place that Undo
  puts one back in. That dragging, the example and starting again repeat no id is checked after each
  event of every page test.
- **Which bends are offered,** and the months that each would give. On generated households, planned
  afresh for each try, the page has to show each rise in relief, and online has to be offered just
  when it saves a date. A swap has to be offered if one gains a date, and to need the nights and
  relief that come with it. Which weekends it names is tested on examples.
- **Suggested hours.** On generated schedules, they have to keep a date. The rule about half is
  tested on examples, to the minute.
- **The words.** On generated households, each reason has to agree with the month's list of relief,
  and any commitment that it names has to be above its own. A move is worded for every pair of
  weeks.
- **All that's drawn,** including where each night is spent and who's shown together. Page tests
  read back the figures, lists, charts and calendar against answers worked out by hand, as well as
  the minutes and rota that the proofs go by. They try the interview above, a half-filled form, two
  tabs, a phone and random clicks. The ledger is tried with up to 130 commitments, and the
  calendar's buttons mustn't overlap from 320 to 1280 pixels wide.

Dark mode, and the printout apart from its ledger, have only been looked at.

## The code

It's all in site/src. rules/ has the rules, with no vars or views, and words/ puts their results
into sentences. interview.stet keeps the answers, and views/ draws them. Start with these files in
rules/.

| File | What it has |
|-|-|
| date.stet | A `Date` is a date, and its `span` is when it begins and ends. |
| booking.stet, tour.stet | A `Booking` is the trip that a commitment would make alone. A `Tour` is the whole trip that one person really makes, and is proved to be away for just the minutes of their bookings. |
| diary.stet | A `Diary` has each date of a month in one place: on a booking, online or lost. Its claims say that trips can be made, nobody has two dates at once, the doctor has cover and the children have an adult. Only its own methods can change it, so no planner can break those. |
| unkept.stet, refusal.stet | An `Unkept` is a date that's online or lost, with the reason why no trip keeps it. |
| planner.stet, month.stet | `settle` decides one commitment's dates, and a `Month` is the plan for them all. |
| outlook.stet | An `Outlook` ties both months to the answers, and `outcomes` says what became of each date. |
| ideas.stet, offers.stet | The first thinks of bends, and the second decides which are offered. |
| promises.stet | This follows the proved rules from the answers to what the verdict is given to draw. The longer lemmas are in proofs/. |

The spec functions, the slow planner and the minutes and rota that are written out again are copies
on purpose. Keep them apart from the code that they check, so that one slip can't change both.

A rule's tests are beside it, and the page's tests are at the top of site/src, in a file for each
subject. They share the commitments in rules/fixtures.tests, the made-up households in
rules/generated.tests and the ways to open the page in helpers.tests.

The page uses Stet's look, icons, dialogs, toasts, tabs, tooltips, data table and sortable list. It
leaves the range slider, since a stay can end at an earlier hour than it starts. The calendar and
the chart of a trip are drawn by hand, as they're scaled by time and Stet has no part for charts
here.
