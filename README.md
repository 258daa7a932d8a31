# Empty Miles Strip

This web page is for a ride-hailing fleet manager who suspects that a car drives too far with nobody aboard. You paste the car's odometer readings and trip records, and the page lays them out as one colored strip, by hours or by miles. For any part of the strip, it gives the share of the miles that were paid for, and the trips that led to the longest empty drives.

It has no server, so pasted records stay in the browser. It's written in Stet, whose pages are experimental, and it has been tried only in Chromium.

## Getting started

You need Stet, and Node 22.15 or later. Run this in the project's folder, and open http://127.0.0.1:8080.

    stet run --watch

The page opens on a made-up sample month. To give it other records, click **Paste records**, and put these lines in the box called **Odometer readings**.

```
time,odometer
2026-06-01 08:00,100
2026-06-01 08:10,103
2026-06-01 08:30,118
2026-06-01 08:50,130
2026-06-01 09:00,133
2026-06-01 09:20,139
```

Put these in **Trip records**, and click **Draw the strip**.

```
trip,accepted,pickup,dropoff,from,to
A,2026-06-01 08:00,2026-06-01 08:10,2026-06-01 08:30,Downtown,Airport
B,2026-06-01 08:50,2026-06-01 09:00,2026-06-01 09:20,Harbor,Downtown
```

The summary at the top gives a paid share of **53.8%**. Of the 39.0 miles, the car drove 21.0 *carrying* a passenger, 6.0 *fetching* one, and 12.0 *cruising* between the two jobs. None are *unexplained*, as a drive home would be. A caution says that this split is only a rough estimate, since the readings are over 6 minutes apart.

The longest empty drive is “After A to Airport”, at 15.0 mi. Search the trips' table for `Airport`, and the line above its rows says “1 trip: 15.0 mi carrying, 15.0 mi empty after, 50.0% paid”.

From there, drag along the strip to ask about just a part of it. The close-up below the strip shows the overlapping trip records under the colors that they became, and you can click a drive or a trip to see it there. The dialog can also fill in a longer example, which has a shared ride and a canceled job.

## The rules

### The four categories

Each second is in the first of these categories that fits, and so are the miles driven in it. So a mile counts once, however many passengers are aboard, and the categories add up to the odometer's difference.

| Category | When it applies |
|-|-|
| Carrying | Any passenger is aboard. These are the paid miles, and all the others are empty. |
| Fetching | A job has been accepted, and not yet picked up or canceled. |
| Cruising | The car is between two jobs that are at most an hour apart. The page lets you change that *cruising limit* until it's reloaded. |
| Unexplained | None of the others fits. |

The car is *on duty* in any category but the last. It's *parked* when it has no job, and is between two equal readings that are five minutes or more apart.

### Empty drives

An empty drive ends at a pickup, or at a long stop. The trip that led to it is the last one to drop off a passenger, and if several did so together, the last of them to be accepted. A trip whose pickup and drop-off have the same time carried nobody, so it neither ends a drive nor leads to one.

A *long stop* is two hours or more between equal readings, with nobody aboard. It ends a drive whatever jobs are accepted or canceled meanwhile, and the next drive begins at the last of those readings. Time in it with a job in hand is still fetching.

The page lists the selection's five longest drives, by their selected miles, and a tie goes to the earlier. “Empty miles by drop-off” adds up the selected miles of the drives that begin at each named drop-off, and lists the eight places that have the most.

### Selecting

Drag along the strip, click a day, or click the dates to type exact times. The paid share, the longest empty drives and the trips all follow the selection.

A *stretch* is an unbroken piece of the strip in one color. On a strip of three days or less, a click selects the stretch that's drawn under the pointer, to within a pixel, and pointing names it. The N and P keys select the next and the previous one.

**Hours** and **Miles**, or the F key, flip the axis. A flip keeps the same moments selected, including time spent parked. A point on the axis of miles stands for every moment at which the odometer read that.

### The trips' table and its line

The line above the table's rows totals the trips that the selection, the search, the Kind filter and “Only overstated” leave, on all the table's pages. With no trips listed, there's no line. A search or a filter changes only the table and this line, and never the selection.

    2 trips: 25.0 mi carrying, 19.0 mi empty after, 56.8% paid
    Not counted: 20.0 mi driven empty after a long stop.

- The count includes canceled jobs. A trip counts whole, even if only part of it is selected.
- Carrying is the total of the Ride column, except that **a mile that listed rides share counts once**. So it's less than the column's sum when listed rides overlap. A shared ride that's listed without the others keeps all its miles. The Stated column isn't used.
- Empty after is the total of that column, which has the drive that begins at each trip's drop-off.
- Paid is carrying as a share of those two together, to the nearest tenth of a percent, with a half going up. It's left off if both are zero.
- Not counted is the total of all the drives that follow a long stop and whose last trip is listed, such as “After A and a long stop”. They count whole, whatever is selected. It's left off at zero, and changes no other figure.

This share can differ from the summary's, which covers all the selected miles and only those. The line takes in the unselected parts of its trips. It leaves out the miles that it says aren't counted, and empty miles that follow no listed drop-off, such as those before the first ride.

### What to paste

Records are CSV, or cells copied from a spreadsheet. A box also takes one file at a time, in place of what it had. If several are dropped together, it takes none, and says so until it next takes a file. So to use two exports, paste one under the other.

Readings need the columns `time` and `odometer`, in miles. A column headed `miles`, `mileage` or `reading` is taken for the odometer only if no heading has “odometer” in it.

Trips need the times `accepted`, `pickup` and `dropoff`, and may have `trip`, `from`, `to`, `canceled` and `miles`.

- A trip with a pickup and a drop-off is a ride, even if it has a canceled time.
- A trip with no pickup is a canceled job, and the time that it ended goes under `dropoff` or `canceled`.
- A trip with a `canceled` time and no drop-off, such as a no-show, is a canceled job too, whatever its pickup time.
- If there's no accepted time, the pickup time stands in for it.

A line that can't be used is left out. So is a job that lasts a day or more, a trip that repeats another, and a reading that may have been cut at its comma, as `48,213` is in CSV unless it's quoted. The dialog names each line that's left out, with its reason, unless it's a reading that repeats another. Its list shows 50 lines until you ask for the rest.

### Dates and times

Times look like `2026-06-01 18:05` or `6/1/2026 6:05 PM`. A date and its time share one cell, and a reading with just a date is at midnight. Across a clock change, give times with offsets, as in `2026-11-01T01:30-05:00`. They're all shown at the first offset in the trips, or else the first in the readings.

A day past the 12th shows whether the day or the month comes first, and if such dates disagree, the majority wins. Where the dates don't show their order, they're read in the order that puts the earliest and latest times, of readings and trips together, closer to each other. On a tie the month comes first. Dates such as `2026-06-01` are never misread.

### One car at a time

A box's car column is the first of `car`, `car id`, `vehicle`, `vehicle id`, `plate` and `license plate` that it has as a heading. If that names two or more cars, the strip can't be drawn, and the box names the column and the first two cars.

Capitals and surrounding spaces don't make a different car, but anything else does, as with `7` and `07`. A blank cell names none. Nor does a line whose times can't be read, or whose columns can't be told apart, as when it has extra cells or a mileage that may be cut at its comma. A line that's left out for any other reason still names its car.

### Mistyped readings

The records can't always show a typo, so these simple rules apply, in this order.

1. A reading that's over 180 days from every other is left out, unless fewer than two would remain.
2. If the odometer runs backward, as few readings as possible are left out. Where there's a choice, the lower ones are kept, but the first reading is the highest that fits.
3. The first reading is left out if it makes an impossible jump with the second, which is one at over 150 mph. Then the last is treated likewise. Each is done once, and only if two would remain. Any other jump stays, with a warning.
4. If the first two or the last two that remain are over 500 miles apart, and that isn't a jump, the end one is kept. Its line is named, and a caution says that it may be mistyped.

### Between two readings

The odometer is estimated between readings, and the estimates count as readings for parked time and long stops. The car is taken to keep a steady speed, unless the trips state their miles or one of these applies.

- Where readings are over 30 minutes apart, time on duty gets the miles first, at up to 60 mph. A car that averaged more than that keeps its steady speed.
- Many trackers are silent while the engine is off. So where two successive readings are over two hours apart, all the time between them is unexplained, and the odometer gains 5.0 miles at most, those miles are taken as driven steadily in the first 10 minutes. The car is parked for the rest.

### Miles that the trips state

The trips' column of miles may be headed `miles`, `trip miles`, `distance (mi)`, `distance (miles)`, `trip distance` or `distance`. If there are several, the first in that list is used, and trips with no headings have none. It gives the distance from pickup to drop-off, written and rounded as mileages are, and such a ride is *stated*.

A blank, a zero, or any cell of a canceled job states nothing. Nor does a cell that isn't a mileage, or that needs over 150 mph, but then the trip is kept, its line is named with a warning, and a caution counts it. A trip repeats another whatever their miles, and the first line's cell is the one that's used. In CSV, `15,900` is 15 miles and then another cell, since a ride is hardly ever a thousand miles long.

A stated ride asks for its miles at a steady speed from pickup to drop-off, even if readings fall inside it or it runs outside them. Where stated rides overlap, the fastest alone sets the speed. Nothing changes between readings that are 6 minutes apart or less, or that have no stated ride aboard between them. Between any other two, there are four steps.

1. The time with a stated ride aboard gets the miles that it asks for.
2. If that's more than the odometer gained, it's all scaled down alike to fit, and the other time gets nothing.
3. Otherwise the other time, including rides that aren't stated, shares the rest. It does so at a steady speed, or duty first if the readings are over 30 minutes apart.
4. But the other time may average at most 60 mph, or the average between the two readings if that's more. Miles that it can't take go to the stated time, all scaled up alike.

The miles that stated time gets are *placed*, and the selection's are shown beside the paid share. They never change the total or contradict a reading. All the other miles between readings that are over 6 minutes apart are *rough*, and a caution counts them.

A stated ride is *overstated* if, between the two readings that most closely enclose it, the odometer gains over 2.0 miles less than it states, or than the unshared rides wholly between them state together. A ride is shared if any other passenger is aboard during it, stated or not. One that no readings enclose is never overstated. A caution counts these rides, and the trips' table marks them. Its “Only overstated” filter lists them alone, and the table's line then totals just those.

### What's saved

The last records of your own that were drawn are saved in the browser until you forget them. What's typed but not yet drawn is kept until the tab is closed. If saved records are refused, the page opens the sample, and they stay in the dialog to be corrected.

## The limits

### Typos that get through

- A first reading that's too low, or a last one that's too high, gets through if it's within 500 miles of its neighbor and a car could have gone that far. It changes the total, with no warning.
- A wrong mileage that's still in step with those around it moves miles from one time to another. If it's the second or the last but one, and makes a jump with the end, the good end is left out in its place, and the total loses the miles between them.
- A wrong date gets through if it's within 180 days of any other reading, as with a wrong month, or the same wrong year on two lines. Near an end it can lengthen the strip, and cost a good reading.
- If two wrong mileages in a row at one end are in step, at least one stays. There may be no warning unless it makes a jump.
- If the only readings that are near each other in time are out of step, the first two rules for mistyped readings can leave just one, and nothing is drawn.
- `48.213` is read as 48.2 miles.
- A wrong drop-off time gets no warning unless the job lasts a day or more. `20:30` for `08:30` makes the whole day paid.
- A corrected trip that's pasted under its old line counts as a second, shared ride.
- A finished ride with a blank pickup is a canceled job, even if it has a drop-off and states miles. A no-show with both a pickup and a drop-off time is a paid ride. Neither line is named.

### Headings, cars and dates that mislead

- A column of clock times beside `Date`, under a heading such as `Time (local)`, is ignored, so every reading is put at midnight.
- A day's `Miles` is taken for the odometer beside a heading that isn't known, such as `Odo (mi)` or `End mileage`.
- A trip's `distance` is taken for miles, even if it's in kilometers.
- A `canceled` column of Yes and No, or a `Pickup` column of places to the left of `Pickup time`, loses every trip, though each line is named.
- Mixed cars aren't seen under a heading that isn't a car column's, or with no headings. The two boxes aren't compared, so one car's readings can be drawn with another's trips.
- One day's records that are written day first are read month first if the day isn't past the 12th. Readings on the first of each month can be read as days in a row. The order is chosen before any line is left out, so a mistyped date can tip it.
- The page doesn't name the offset at which it shows the times.

### Readings that are far apart

Even close readings aren't exact, though they get no caution. The sample's true paid share is 58.7%. Without its stated miles, it shows 58.5% with a reading every minute, 57.3% at five minutes, 56.0% at ten and 51.1% at thirty. With them, it shows 59.6% at ten or thirty minutes, and 59.7% with a reading a day.

- Where duty comes first and a ride states no miles, the drive back can count as paid, and the cruising limit can move the paid share a long way.
- Even with stated miles, the split among the empty categories is a guess if the readings are sparse. With one reading a day, so is parked time.
- Shared rides that are stated can come out long, since the fastest sets the speed for all who are aboard. A 30-mile ride that shares its first 20 minutes with a 20-mile one can get 40.
- What's placed between two readings is rounded to the nearest tenth. So a ride can be a tenth out for each reading that falls inside it.

### Nights

If a silent night's few miles were really driven in the morning, they still go to the evening's drive. A wait at the airport can't be told from a night at home, so “Not counted” has the drives to work too.

Four kinds of night aren't seen at all. The drive home and the drive back can then be listed as one, and count as the last trip's Empty after.

- A silent night isn't seen if it gains over 5.0 miles.
- Nor is a silent night with any time on duty in it, even a minute's canceled job, if it gains more miles than that time can account for.
- Nor is a night in which the odometer creeps up between readings that are two hours apart or less.
- Nor is a gap that gains any miles, and is all cruising under a raised limit.

### Selecting and searching

- A drag goes by the nearest minute or tenth of a mile. So does a click that selects a day, or one on stretches that are so thin that they share a column, and it can land beside what was clicked.
- A search matches each word anywhere in a row, and has no phrases. So `Airport` finds rides from there too, and `Terminal A` finds Terminal B.
- A selection that has only a drive after a long stop doesn't list that drive's last trip, so neither the table's line nor “Not counted” has its miles.

### Size and saving

The page is for about a month of one car. The work grows with the square of the trips, and is done on every visit once they're saved. In Chromium, 1,200 trips take a second or two, 6,000 take five to ten, and 15,000 take from twenty seconds to over a minute. Stated miles add about a tenth to the first of those, and about half to the last. The dialog reads both boxes again at each key, which takes up to a second with a month of readings a minute apart.

It saves one set of records. New ones replace it, and neither that, Clear nor Forget can be undone. Records that are too large to save, such as a month of readings every 10 seconds, get a notice, and a reload brings back the older ones.

Each tab's dialog keeps its own copy. So forgotten records can stay in another tab, and drawing an older tab's copy replaces newer saved records.

## What's proved

Most of the proofs begin with the readings and trips that were kept, and end with the figures that are handed to the screen. Their miles are those of the estimated odometer, so the paid share is only as good as the estimates. They say nothing of a step that stops with an error. Those about the selection rest on Stet's experimental model of a page, and take it as given that the strip spans just the open records.

### The records

- Once a line's cells and times have been read, its passenger is aboard just from its pickup to its drop-off. So a job that's canceled with no drop-off carries nobody.
- Among the lines that name a car, the search for a second car finds one just when there is one. Records give a strip just when none was found in either box, and they have an odometer.
- Each reading that's left out as mistyped has its line named.

### The miles

- Every second of the records, and so every mile, is in exactly one category, which is the first that fits.
- A mile with any passenger aboard counts once as carrying. Each category's total equals a count that goes through the selection a second at a time.
- In any selection, the four categories add up to the odometer's difference, to the tenth of a mile. Their shares add up to 100%, and each is right to within 0.1 point.
- Time is parked just when the rule says so, and parked time has no miles.

### The estimates and stated miles

- The estimated odometer agrees with every reading that's kept, whatever the trips state. It keeps a steady speed from each reading or estimate to the next.
- The function that makes the estimates parks the car after the first 10 minutes, if successive readings are over two hours and at most 5.0 miles apart with only unexplained time between.
- That function gives exactly its stated miles to an unshared ride that's wholly between successive readings over 6 minutes apart, unless its own sums say that they have to be scaled.
- Between readings over 6 minutes apart, time counts as placed just when a stated ride is aboard, and as rough just when none is. No other time counts as either.
- A ride is overstated just when the rule says so.

### The empty drives

- Every empty drive is found once, and begins and ends where the rule says. A mile is in a drive just when nobody's aboard, and no drive runs through two hours between equal readings.
- Each drive has a trip that was the last to drop off before it, and one whose pickup ends it, if there are such trips.
- A drive is marked as following a long stop just when it does.
- The list has the selection's five longest drives, or all of them if there are fewer. They're in the rule's order, and none is there twice.

### The selection

- A flip changes the axis, and keeps the selection.
- The moments that are found for a point on the axis of miles include every one at which the odometer read that.
- The totals and the list of drives are those of the current selection, after new records, a new selection, a flip or a new cruising limit. A new limit keeps the records and the selection.

### The table's line

- For all the trips together, the empty miles and those not counted never add up to more than the empty miles of the whole records.
- The line counts the rows that it's given, and adds up their Empty after miles, and their miles after long stops.
- Its carrying counts once each mile with any of those rows' passengers aboard. That's the sum of their rides if none overlap, and never more than the car drove.
- Its paid share is rounded as the rule says, and is left off just when there are no miles.

## What's only tested

Nothing else is proved, so a mistake in any of the following could still give a wrong figure.

Two things are also checked as the page runs, where a mistake would stop the step with an error. Each estimate is checked against the one before it, and from that it's proved that the estimated odometer never runs backward. The selection is checked to be inside the records whenever it's added up.

### On generated records

These are tried on generated records, and most are compared with slow, plain models.

- **Reading the text.** The tests check that well-formed text and typed times are read back whole, and which order dates are read in. They check that every line of trips is used or counted as left out, that a mileage with a comma is read whole or named, and that a no-show is read just as any canceled job is.
- **Cars.** They check which lines name a car, which names are the same, and that records are refused just when either box names two cars.
- **Mistyped readings.** They check which readings are kept or doubted, and the reason that each line is given.
- **Estimates.** They check which category gets the miles between sparse readings, and that no other gap is treated as a silent night. The split between duty and time off has to be exact, and the odometer within 0.3 mile after each step.
- **Stated miles.** They check the four steps, with the sums that decide whether to scale. What the stated time gets between two readings has to be right to the nearest tenth, and the odometer within 0.4 mile after each step. They check that stated miles change nothing between close readings, or where no stated ride is aboard, and hold records that state none to the model that knows nothing of them. They also check how the placed and the rough miles are added up.
- **Drives and trips.** They check which trip a drive gets when several tie, and the miles by drop-off. They check each row's kind, Ride, Empty after and miles after long stops, and that a selection lists the trips accepted in it.
- **Totals.** They check the times in the summary, that the line for all the trips has the summary's carrying miles, and which empty miles are in the line or not counted.
- **The strip.** They check that each color's area matches its miles or hours, and that a click or the pointer finds the stretch that's drawn under it. For that, the page itself is tried on just four sets of records.

### On examples alone

- The tests try the other ways to write records and head their columns, and the other reasons to leave a line out. They try which cells state miles, which two cars are named, and the warnings.
- They check that the page opens the right records, and uses the estimates that were made for them. After each event, they check that the strip spans just the open records.
- They check that the table's line follows the selection, the search, the filters, the cruising limit and new records, and not the order, the page, the columns or the axis. They check that a search or a filter changes nothing outside the table and its line.
- They check what a click, a drag or a key selects, and that a click or the F key reaches the flip and does nothing else.
- They try dialogs, files and saving, and all that's drawn or worded on the screen. Many compare what shows with a morning that was worked out by hand.

## The code

    stet prove      # proves the claims
    stet test       # runs the tests, which need Chromium
    stet release    # writes the site to site/dist

The code is in site/src, and the styles are in site/styles.

| Where | What it does |
|-|-|
| records/ | It reads the pasted text. Every column and its headings are in column.stet. |
| rules/ | It has the rules. ledger.stet cuts the time into segments, several of which can make one stretch. estimate.stet chooses how each gap between readings is filled, with duty.stet and placing.stet. |
| month.stet | It works out all that follows from one car's records. |
| trip_rows.stet, trip_totals.stet, destinations.stet | They work out the trips' table, its line and the miles by drop-off. |
| state.stet, pointer.stet, keys.stet | They have the page's state, and change it. |
| views/, drawing/ | They have the markup, and the strip's geometry. |
| sample/ | It makes up the sample month, and has the dialog's example. |

Each claim is beside the code that it's about. A module's tests are in the .tests file of the same name, and the page's tests of a rule that spans several modules have a file of their own, such as no_shows.tests. Most of the slow models are in rules/plain.tests. They and the spec functions look like the code on purpose, and have to stay apart from it.

The tests share four files of helpers. records/pasting.tests writes records as text, rules/fixtures.tests builds and generates them as values, month_fixtures.tests opens generated ones, and driving.tests has the browser's steps.

The page uses Stet's look, data_table, code_view, uploads, icons, dialog, tooltips and shortcuts. It leaves out two parts that might seem to fit.

- **widgets/range_slider** keeps its range in the axis's own units, and a mile can't say which parked moment is meant.
- **extra/zoomable** scales a picture both ways and takes a drag for panning. The close-up zooms along one axis, is redrawn in more detail, and takes a drag for selecting.
