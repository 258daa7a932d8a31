# Reviews

Both bugs below are mended, and the questions are settled. README.md has the rules and limits that hold today.

## 2027-01-08, at c961acb

One small bug was found, and no wrong total. Times below are on 2026-06-01.

### What was tried

All of it was in the built page, in Chromium.

- 400 generated sets of records, with shared, early, canceled and stated trips, against a separate model that counts a second at a time. With close readings, the four categories and the five longest drives matched exactly. With sparse ones, each category was within 0.5 mile. The categories always added up, and the table's line agreed with the summary and the rows. A drag and a flip on 100 of them changed no figure.
- About 35 odd pastes: the same text twice, look-alike headings, quotes, tabs, semicolons, offsets, AM and PM, and the typos and nights that README.md names.
- The table's search and filters with a selection, keys in a field, replacing and forgetting records in two tabs, and full storage.
- A month with a reading a minute and 1,200 trips, which draws in 2 s, and one with a reading every 10 seconds, which takes 11 s to read and 4 s to draw.

### Bug: a click in the close-up can select the stretch beside the one that was clicked

- **Input.** Paste records, Fill in an example, Draw the strip. On Hours, zoom the close-up right in, and go Earlier until it shows 08:00 to 08:20. Click the yellow stretch at 08:09:35, which is 16 px short of its end in a window 1280 px wide.
- **Right answer.** The fetching stretch, 08:04 to 08:10, with 0.0% paid. README.md says that a click in the close-up selects a stretch of one color, and that's the one under the pointer.
- **What it did.** It selected the carrying stretch, 08:10 to 08:40, with 100.0% paid. Pointing there reads "Carrying 15.0 mi" over yellow.

A short stretch can be missed wherever it's clicked. Take readings of 100, 102, 104, 106 and 108, every five minutes from 08:00, and trips A 08:00:00/08:02:00/08:10:05 and B 08:10:05/08:10:55/08:20:00. The fetching between the rides is 32 px wide. Five clicks from one end of it to the other each selected a ride, though the N key reaches it. On Miles, a click just inside the end of a stretch can select the next one too.

### For the owner to decide

Each of these was seen, and could mislead or cost a user. None breaks a written rule of the page. The first four get no warning.

1. **A canceled job that has a pickup time is paid.** With the headings `trip,accepted,pickup,dropoff,canceled`, a job accepted at 08:00, with pickup 08:05, no drop-off and canceled 08:20, is a Solo ride. The dialog says "0 canceled", and its 6.0 of 8.0 miles make 75.0% paid. An export could write a no-show this way.
2. **One mistyped drop-off can make a whole day paid.** A ride from 08:10 to 20:30, meant as 08:30, gave 296.0 mi carrying and 94.9% paid, where 8.0 mi is right. Only a job of a day or more is left out.
3. **A corrected trip that's pasted under its old line counts as a second, shared ride.** In the ticket's case 1, another line for A, with its drop-off at 08:45, gives 5 trips, and two rows named A that are both Shared.
4. **The trips' offset sets the page's clock, though the readings' box comes first.** Readings from 20:00 to 21:00 at `-05:00`, with trips in `Z`, show as June 2, 01:00 to 02:00. Nothing names the zone, and a day then runs from 19:00 local time. README.md says only "the first offset given".
5. **A first reading that's too low can still wreck the share,** as README.md says. 48000 typed for 48400, eight hours before the next reading, took 100.0% to 1.0%. The only caution was the usual one about a rough split.
6. **A silent night that gains over 5.0 miles is blamed on the evening's last trip,** as README.md says. With 6 miles in the night, an airport run got one empty drive of 10.0 mi and 14 h 45 min. That goes into the table's line, which the manager uses to judge airport runs.
7. **A column headed `distance` is taken for miles,** as README.md says. A 10-mile ride given as 16.1 km, between hourly readings, took the share from 33.3% to 53.7%, and wasn't called overstated.
8. **The table's line counts a shared mile once,** as SPEC.md and README.md say, where the ticket asks for the Ride column's total. On the sample that's 3,378.0 mi against 3,920.5.
9. **Some likely exports lose every trip,** though each line is named: a `canceled` column of Yes and No, or a `Pickup` column of places to the left of `Pickup time`.
10. **Records that are too large to save are gone after a reload,** from the dialog too, and the older saved ones open. A month of readings every 10 seconds (7 MB) does it. A notice does say that they couldn't be saved.
11. **Forget can leave a copy in another tab.** If that tab had opened the dialog before, and opens it again, the forgotten records are still in it, and outlast a reload.

## 2027-01-08, second review, at 61e4a3b

One small bug was found, and no figure that breaks a written rule. The code is as it was, so the bug and the questions above still stand. Times are on 2026-06-01, and a trip's are accepted/pickup/drop-off. "Case 1" is the ticket's.

### What was tried

All of it was in the built page, in Chromium, and in places that the review above doesn't mention.

- Files: two at once, empty, cut short, with a byte order mark, in UTF-16 and in Latin-1. Pasting spreadsheet cells from the clipboard, and then editing them.
- About 30 more pastes: daily logs, two cars, two exports, line breaks and commas in addresses, markup in names, a clock change, and records that last a second or 8,000 years.
- 120 generated sets of records, with gaps on each side of the limits of 5, 6, 30 and 120 minutes, and 1,200 random drags, clicks, keys, flips and changes of the cruising limit. Nothing stopped with an error. The categories always added up, the drives fitted the empty miles, a flip changed no figure, and a new limit kept the selection.
- Typed times, keys while a dialog is open, a phone's width with touch and long names, searches of several words, and getting saved records back.

### Bug: of two files that are dropped on a box together, one is lost without a word

- **Input.** Case 1's readings, and two files of trips, each with its headings, as two weekly exports would be. One has A and B, and the other has C. Drop both at once on Trip records, and draw the strip.
- **Right answer.** Either 3 trips and 56.4% paid, or a message that a box takes one file. Every other trip that's left out is named, as is a file that can't be read.
- **What it did.** It took the drop, and kept only the last file. The dialog said "1 trip, 0 canceled", and named no problem. The page showed 18.2% paid and 43.0 mi unexplained, with no caution about missing trips.

### For the owner to decide

Each of these was seen, and none breaks a written rule. The first five can change the answer to the manager's question, with no warning but the usual one about a rough split.

1. **A two-hour wait at the airport makes the run look fully paid.** Take readings 08:00 100, 08:30 120, 10:30 120, 11:00 140 and 11:30 150, with A 08:00/08:00/08:30 to Airport and B 10:30/11:00/11:30. A search for `Airport` gives "20.0 mi carrying, 0.0 mi empty after, 100.0% paid", and Airport isn't under "Empty miles by drop-off". With a wait that's a minute shorter, it's 50.0%. README.md says that miles after a long stop are left out, but the page doesn't, and the worst airport runs then score best.
2. **With sparse readings, the drive back can count as paid, and the cruising limit moves the paid share.** Readings 08:00 100 and 12:00 140, with one 20-mile ride 08:00/08:00/08:40 that states no miles, give 100.0% paid and no empty drive. Readings 08:00 100 and 10:30 160, with rides from 08:00 to 08:30 and 10:00 to 10:30, give 100.0% at a limit of 1 h and 40.0% at 2 h. Both follow from "duty first", but the page offers the limit only as a choice between cruising and unexplained.
3. **A column of clock times can be ignored.** Under `Date,Time (local),Odometer`, readings of 100, 155 and 160 at 22:00 on May 31, June 1 and June 2 are all put at midnight. Case 1's trips then give 4.7% paid, against 50.0% with each date and time in one cell. Under `Date,Time,Odometer`, the same lines are refused and named.
4. **Another car's trips count as this car's.** A `car` column is ignored. With case 1's readings and its trip A for car 7, one more line for car 9, 08:25/08:30/09:55, took the share from 27.3% to 90.9%.
5. **A search matches each word anywhere in the row, and the line totals all that it finds.** With one trip each to Terminals A, B and C, `Terminal A` lists all three. Quoting a phrase finds nothing. `Airport` takes in rides from the airport too: 59 trips on the sample, where 37 empty drives begin there.
6. **A finished ride with a blank pickup is a canceled job,** as README.md says, even if it has a drop-off and states miles. Blanking B's pickup in case 1 took 56.4% to 45.5%. The dialog counts it as canceled, but doesn't name the line.
7. **Shared rides can be more than "a little long".** Between readings 08:00 100 and 10:00 150, A rides from 08:00 to 09:00 and states 30, and B rides from 08:00 to 08:20 and states 20. Carrying is 40.0 mi, though A was aboard for all of it, and the share is 80.0% where 60.0% is right.
8. **A day's `Miles` can be taken for the odometer,** beside `Odo (mi)`, `Mileage (mi)` or `End mileage`. Three days of 55, 105 and 120 miles were drawn as 65.0 mi in all, with no line named.
9. **An older tab can overwrite newer records.** Draw one set in a tab, and another in a second tab. In the first, open and close the dialog, and reload. The page shows the newer set, but the dialog holds the older. So going to the sample and coming back by Paste records and Draw replaces the newer set for good.
10. **Correcting a line is slow in long records.** With a month of readings a minute apart, each key in the trips' box takes 0.5 to 1.1 s, so typing one date and time takes 8 to 18 s. At five minutes apart it's 0.2 s a key.
