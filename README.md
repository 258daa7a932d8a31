# Empty Miles Strip

A web page that lays out one ride-hailing car's month as a colored strip, by hours or by miles, and sorts every mile into carrying, fetching, cruising or unexplained. It has no server, and pasted records stay in the browser. It's written in Stet, whose pages are experimental, and it has been tried only in Chromium.

    stet run --watch    # serves it at http://127.0.0.1:8080 (needs Node 22.15 or later)
    stet prove          # proves the claims
    stet test           # runs the tests (needs Chromium)
    stet release        # writes the site to site/dist

## Rules for imperfect records, and their limits

### One car at a time

A box's car column is the first of `car`, `car id`, `vehicle`, `vehicle id`, `plate` and `license plate` that it has as a heading. If that names two or more cars, the strip can't be drawn, and the box names the column and the first two cars. Saved records that are refused open the sample, and stay in the dialog to be corrected.

Capitals and surrounding spaces don't make a different car, but anything else does, as with `7` and `07`. A blank cell names none. Nor does a line whose times can't be read, or whose columns can't be told apart, as when it has extra cells or a mileage that may be cut at its comma. A line that's left out for any other reason still names its car.

Mixed cars aren't seen under any other heading, or with no headings. The two boxes aren't compared, so one car's readings can be drawn with another's trips.

### Mistyped readings

The records can't always show a typo, so these simple rules apply, in this order. Each reading that's left out is named in the dialog, with its reason, unless it repeats another. The list shows 50 lines until you ask for the rest.

1. A reading that's over 180 days from every other is left out, unless fewer than two would remain.
2. If the odometer runs backward, as few readings as possible are left out. Where there's a choice, the lower ones are kept, but the first reading is the highest that fits.
3. The first reading is left out if it makes an impossible jump with the second, which is one at over 150 mph. Then the last is treated likewise. Each is done once, and only if two would remain. Any other jump stays, with a warning.
4. If the first two or the last two that remain are over 500 miles apart, and that isn't a jump, the end one is kept. Its line is named, and a caution says that it may be mistyped.

These typos still get through:

- A first reading that's too low, or a last one that's too high, if it's within 500 miles of its neighbor and a car could have gone that far. It changes the total, with no warning.
- A wrong mileage that's still in step with those around it. It moves miles from one time to another. If it's the second or the last but one, and makes a jump with the end, the good end is left out in its place, and the total loses the miles between them.
- A wrong date that's within 180 days of any other reading, as with a wrong month, or the same wrong year on two lines. Near an end it can stretch the strip, and cost a good reading.
- Two wrong mileages in a row at one end, if they're in step. At least one stays, and there may be no warning unless it makes a jump.

If the only readings that are near each other in time are out of step, the first two rules can leave just one, and nothing is drawn.

`48.213` is read as 48.2 miles.

### Mistyped trips

- A wrong drop-off time gets no warning unless the job lasts a day or more. `20:30` for `08:30` makes the whole day paid.
- A corrected trip that's pasted under its old line counts as a second, shared ride.
- A finished ride with a blank pickup is a canceled job, even if it has a drop-off and states miles. A no-show with both a pickup and a drop-off time is a paid ride. Neither line is named.

### Headings that mislead

- A column of clock times beside `Date`, under a heading such as `Time (local)`, is ignored, so every reading is put at midnight.
- A day's `Miles` is taken for the odometer beside a heading that isn't known, such as `Odo (mi)` or `End mileage`.
- A trip's `distance` is taken for miles, even if it's in kilometers.
- A `canceled` column of Yes and No, or a `Pickup` column of places to the left of `Pickup time`, loses every trip, though each line is named.

### Readings that are far apart

The split is an estimate between readings. The car is taken to keep a steady speed. Where readings are over 30 minutes apart, time on duty gets the miles first, at up to 60 mph. A car that averaged more than that keeps its steady speed. So if a ride states no miles, the drive back can count as paid, and the cruising limit can move the paid share a long way.

A caution counts the miles between readings that are over 6 minutes apart, less any that were placed as below, and says that their split is rough. Closer readings get none, but aren't exact either. The sample's true paid share is 58.7%. Without its stated miles, it shows 58.5% with a reading every minute, 57.3% at five minutes, 56.0% at ten and 51.1% at thirty. With them, it shows 59.6% at ten or thirty minutes, and 59.7% with a reading a day.

### Miles that the trips state

Trips may have a column headed `miles`, `trip miles`, `distance (mi)`, `distance (miles)`, `trip distance` or `distance`. If there are several, the first in that list is used, and trips with no headings have none. It gives the distance from pickup to drop-off, written and rounded as mileages are, and such a ride is *stated*.

A blank, a zero, or any cell of a canceled job states nothing. Nor does a cell that isn't a mileage, or that needs over 150 mph, but then the trip is kept, its line is named with a warning, and a caution counts it. A trip repeats another whatever their miles, and the first line's cell is the one that's used. In CSV, `15,900` is 15 miles and then another cell, since a ride is hardly ever a thousand miles long.

A stated ride asks for its miles at a steady speed from pickup to drop-off, even if readings fall inside it or it runs outside them. Where stated rides overlap, the fastest alone sets the speed. Nothing changes between readings that are 6 minutes apart or less, or that have no stated ride aboard between them. Between any other two:

1. The time with a stated ride aboard gets the miles that it asks for.
2. If that's more than the odometer gained, it's all scaled down alike to fit, and the other time gets nothing.
3. Otherwise the other time, including rides that aren't stated, shares the rest: at a steady speed, or duty first if the readings are over 30 minutes apart.
4. But the other time may average at most 60 mph, or the average between the two readings if that's more. Miles that it can't take go to the stated time, all scaled up alike.

The miles that stated time gets are *placed*, and the selection's are shown beside the paid share. They never change the total or contradict a reading. Their limits are these:

- Shared rides can come out long, since the fastest sets the speed for all who are aboard. A 30-mile ride that shares its first 20 minutes with a 20-mile one can get 40.
- With sparse readings, the split among the empty categories is still a guess.
- What's placed between two readings is rounded to the nearest tenth. So a ride can be a tenth out for each reading that falls inside it.

A stated ride is *overstated* if, between the two readings that most closely enclose it, the odometer gains over 2.0 miles less than it states, or than the unshared rides wholly between them state together. A ride is shared if any other passenger is aboard during it, stated or not. One that no readings enclose is never overstated. A caution counts these rides, and the trips' table marks them and can list them alone. The table's line follows that filter, and no other figure changes.

### Nights and long stops

Many trackers are silent while the engine is off. So where two successive readings are over two hours apart, all the time between them is unexplained, and the odometer gains 5.0 miles at most, those miles are taken as driven steadily in the first 10 minutes. The car is parked for the rest. If the miles were really driven in the morning, they still go to the evening's drive.

A long stop is two hours or more between equal readings, with nobody aboard. It ends a drive, whatever jobs are accepted or canceled meanwhile, and the next drive begins at the last of those readings. Estimates count as readings here too. Time with a job in hand is still fetching, and not parked.

These nights still aren't seen, so the drive home and the drive back can be listed as one, and count as the last trip's Empty after:

- A silent night that gains over 5.0 miles.
- A silent night with any time on duty in it, even a minute's canceled job, if it gains more miles than that time can account for.
- A night in which the odometer creeps up between readings that are two hours apart or less.
- A gap that gains any miles, and is all cruising under a raised limit.

### The order of dates

A day past the 12th shows whether the day or the month comes first, and if such dates disagree, the majority wins. Where the dates don't show their order, they're read in the order that puts the earliest and latest times, of readings and trips together, closer to each other. On a tie the month comes first.

So one day's records that are written day first are still read month first, and readings on the first of each month can be read as days in a row. The order is chosen before any line is left out, so a mistyped date can tip it. Dates such as `2026-06-01` are never misread.

### How much it takes

The page is for about a month of one car. The work grows with the square of the trips, and is done on every visit once they're saved. In Chromium, 1,200 trips take a second or two, 6,000 take five to ten, and 15,000 take from twenty seconds to over a minute. Stated miles add about a tenth to the first of those, and about half to the last. The dialog reads both boxes again at each key, which takes up to a second with a month of readings a minute apart.

It saves one set of records. New ones replace it, and neither that, Clear nor Forget can be undone. Records that are too large to save, such as a month of readings every 10 seconds, get a notice, and a reload brings back the older ones.

Each tab's dialog keeps its own copy. So forgotten records can stay in another tab, and drawing an older tab's copy replaces newer saved records.

## Using it

- It opens on a made-up sample month. **Paste records** takes your own, and has a short example. The last records of your own that were drawn are saved in the browser until you forget them, and what's typed but not yet drawn is kept until the tab is closed.
- Drag along the strip, click a day, or click the dates to type exact times. The paid share, the longest empty drives and the trips all follow the selection.
- On a strip of three days or less, a click selects the stretch of one color that's drawn under the pointer, to within a pixel, and pointing names it. The N and P keys select the next and the previous one.
- A drag goes by the nearest minute or tenth of a mile. So does a click that selects a day, or one on stretches that share a column, and it can land beside what was clicked.
- **Hours** and **Miles**, or the F key, flip the axis.
- The close-up shows the overlapping trip records under the colors that they became. Click a drive or a trip to see it there.
- Search or filter the trips' table, and the line above its rows totals the trips that are left. A search matches each word anywhere in a row, and has no phrases. So `Airport` finds rides from there too, and `Terminal A` finds Terminal B.

Records are CSV, or cells copied from a spreadsheet. Readings need `time` and `odometer`, in miles. Trips need the times `accepted`, `pickup` and `dropoff`, and may have `trip`, `from`, `to` and `miles`. A trip with no pickup is a canceled job, and the time that it ended goes under `dropoff` or `canceled`. So is one with a `canceled` time and no drop-off, such as a no-show, whatever its pickup time. One with a pickup and a drop-off is a ride, even if it has a canceled time. With no accepted time, the pickup time stands in for it. A date and its time share one cell, and a reading with just a date is at midnight. In the readings, a column headed `miles`, `mileage` or `reading` is taken for the odometer only if no heading has “odometer” in it.

A box takes one file at a time, in place of what it had. If several are dropped together, it takes none, and says so until it next takes a file. So to use two exports, paste one under the other.

A line that can't be used is named and left out, as is a job that lasts a day or more, a trip that repeats another, or a reading that may have been cut at its comma, as `48,213` is in CSV unless it's quoted.

Times look like `2026-06-01 18:05` or `6/1/2026 6:05 PM`. Across a clock change, give times with offsets, as in `2026-11-01T01:30-05:00`. They're all shown at the first offset in the trips, or else the first in the readings, and the page doesn't name it.

## The rules

Each second is in the first of these categories that fits, and so are the miles driven in it.

| Category | When |
|-|-|
| Carrying | Any passenger is aboard. These are the paid miles. |
| Fetching | A job has been accepted, and not yet picked up or canceled. |
| Cruising | The car is between two jobs that are at most an hour apart. The page lets you change that limit until it's reloaded. |
| Unexplained | Any other time, such as the drive home. |

The car is parked when it has no job, and is between two equal readings that are five minutes or more apart. The estimates above count as readings, so with one reading a day, parked time is a guess too.

An empty drive ends at a pickup, or at a long stop. The trip that led to it is the last one to drop off a passenger, and if several did so together, the last of them to be accepted. A trip whose pickup and drop-off have the same time carried nobody, so it neither ends a drive nor leads to one.

### The line that totals the listed trips

    2 trips: 25.0 mi carrying, 19.0 mi empty after, 56.8% paid
    Not counted: 20.0 mi driven empty after a long stop.

It's for the trips that the selection, the search, the Kind filter and “Only overstated” leave, on all the table's pages. A search or a filter changes only the table and this line, and never the selection. With no trips listed, there's no line.

- The count includes canceled jobs. A trip counts whole, even if only part of it is selected.
- Carrying is the total of the Ride column, except that **a mile that listed rides share counts once**, as it does everywhere else. So it's less than the column's sum when listed rides overlap. A shared ride that's listed without the others keeps all its miles. The Stated column isn't used.
- Empty after is the total of that column.
- Paid is carrying as a share of those two together, to the nearest tenth of a percent, with a half going up. It's left off if both are zero.
- Not counted is the total of all the drives that follow a long stop and whose last trip is listed, such as “After A and a long stop”. They count whole, whatever is selected, and it's left off at zero. A wait at the airport can't be told from a night at home, so it has the drives to work too, and changes no other figure.

This share can differ from the one at the top, which covers all the selected miles and only those. The line takes in the unselected parts of its trips, and leaves out empty miles that follow no listed drop-off, such as those before the first ride, and those that it says aren't counted. A selection that has only a drive after a long stop doesn't list that drive's last trip, so neither figure has its miles.

### Proved

Most of the proofs begin with the readings and trips that were kept, and end with the figures that are handed to the screen. They say nothing of a step that stops with an error. These parts are only tested, so a mistake in them could still give a wrong figure:

- Reading the pasted text, choosing which lines to keep, and opening the right records, apart from what's proved of the records below.
- Estimating the odometer between readings, apart from what's proved of it below. Miles below are those of the estimated odometer, so the paid share is only as good as the estimates.
- What a click, a drag or a key selects, and all that's drawn or worded on the screen.

**The records**

Splitting a line into cells, finding its columns and reading a time are only tested.

- A trip's passenger is aboard just from its line's pickup to its drop-off. So a job that's canceled with no drop-off carries nobody.
- Among the lines that name a car, a second car is found just when there is one. Records are opened just when none was found in either box, and they have an odometer. Which lines name a car, which names are the same, that each box is searched, and which two cars are named are only tested.

**The miles**

- Every second of the records, and so every mile, is in exactly one category: the first above that fits.
- A mile with any passenger aboard counts once as carrying. Each category's total equals a count that goes through the selection a second at a time.
- In any selection, the four categories add up to the odometer's difference, to the tenth of a mile. Their shares add up to 100%, and each is right to within 0.1 point.
- Time is parked just when the rule above says so, and parked time has no miles.

**The readings and stated miles**

- Each reading that's left out as mistyped has its line named.
- The estimated odometer agrees with every reading that's kept, whatever the trips state. It keeps a steady speed from each reading or estimate to the next.
- Two rules are proved of the estimates, but that the page uses those estimates is only tested:
  - If successive readings are over two hours and at most 5.0 miles apart, with only unexplained time between, the car is parked after the first 10 minutes. That no other gap is treated so is only tested.
  - An unshared ride that's wholly between successive readings, over 6 minutes apart, gets exactly its stated miles unless they have to be scaled. The sums that decide whether to scale are only tested.
- Time counts as placed just when a stated ride is aboard between readings over 6 minutes apart. Adding up its miles is only tested.
- A ride is overstated just when the rule says so.

**The empty drives**

- Every empty drive is found once, and begins and ends where the rule says. A mile is in a drive just when nobody's aboard, and no drive runs through two hours between equal readings.
- Each drive has the last trip to drop off before it, and the trip whose pickup ends it, if there are such trips. Which one it has when several tie is only tested.
- A drive is marked as following a long stop just when it does.
- The list has the selection's five longest drives, by their selected miles, or all of them if there are fewer. They're longest first, none is there twice, and a tie goes to the earlier.

**The selection**

- Flipping the axis keeps the same moments selected, including time spent parked. That a click or the F key reaches the flip, and does nothing else, is only tested.
- A point on the axis of miles stands for every moment at which the odometer read that, parked time included.
- The totals and the list of drives are those of the current selection, after new records, a new selection, a flip or a new cruising limit. A new limit keeps the records and the selection.

**The table's line**

For all the trips together, the empty miles and those not counted never add up to more than the empty miles of the whole records.

Which trips it's given, and each row's own Ride, Empty after and miles after long stops, are only tested. For the rows that it's given:

- It counts them, and adds up their Empty after miles, and their miles after long stops.
- Its carrying counts once each mile with any of their passengers aboard. That's the sum of their rides if none overlap, and never more than the car drove.
- Its paid share is rounded as the rule says, and is left off just when there are no miles.

The claims are in site/src, in rules/, records/, month.stet, trip_rows.stet, trip_totals.stet, state.stet, keys.stet and views/overview.stet. Those about the selection rest on Stet's experimental model of a page.

### Checked as it runs

A mistake in either of these would stop the step with an error, and not show a wrong figure.

- The estimated odometer never runs backward. Each estimate is checked against the one before it on every call, and the rest is proved from that.
- The selection is inside the records whenever it's added up. The proofs about the selection also take it as given that the strip spans just the open records. Only the tests check that, after each event.

### Only tested

These are compared with slow, plain models on generated records. Most of the models are in site/src/rules/plain.tests.

- Which readings are kept or doubted, and the reason that each line is given.
- Which category gets the miles between sparse readings. The split between duty and time off has to be exact, and the odometer within 0.3 mile after each step.
- The four steps that place stated miles. What the stated time gets between two readings has to be right to the nearest tenth, and the odometer within 0.4 mile after each step.
- That stated miles change nothing between close readings, or where no stated ride is aboard. Records that state none are held to the model that knows nothing of them.
- Which order dates are read in, and the miles that are called placed or rough.
- The times in the summary, each trip's miles and kind in the table, that a selection lists the trips accepted in it, and the miles by drop-off.
- That the line for all the trips has the summary's carrying miles, and which empty miles are in the line or not counted.
- That a no-show is read just as any canceled job is, and that records are refused just when a box names two cars.
- That a click or the pointer finds the stretch that's drawn under it. The page itself is tried on just four sets of records.
- That every line of trips is used or counted as left out, and that a mileage with a comma is read whole or named.
- That well-formed text and typed times are read back whole, and that each color's area matches its miles or hours.

These are tested on examples alone.

- The other ways to write records, the other reasons to leave a line out, which cells state miles, and the warnings.
- That the table's line follows the selection, the search, the filters, the cruising limit and new records, and not the order, the page, the columns or the axis. That a search or a filter changes nothing outside the table and its line.
- All that's drawn, and dragging, keys, dialogs, files and saving. The page tests compare what shows with a morning that was worked out by hand.

## The code

In site/src, rules/ has the rules, records/ reads text, drawing/ has the geometry, sample/ makes up the month, and views/ has the markup. state.stet, pointer.stet and keys.stet have the state. The styles are in site/styles.

It uses Stet's look, data_table, code_view, uploads, icons, dialog, tooltips and shortcuts. It leaves out two parts that might seem to fit:

- **widgets/range_slider** keeps its range in the axis's own units, and a mile can't say which parked moment is meant.
- **extra/zoomable** scales a picture both ways and takes a drag for panning. The close-up zooms along one axis, is redrawn in more detail, and takes a drag for selecting.
