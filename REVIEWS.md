# Reviews

## 2027-01-08, at c961acb

One small bug was found, and no wrong total. Times below are on 2026-06-01.

### What was tried

All of it was in the built page, in Chromium.

- 400 generated sets of records, with shared, early, canceled and stated trips, against a separate model that counts a second at a time. With close readings, the four categories and the five longest drives matched exactly. With sparse ones, each category was within 0.5 mile. The categories always added up, and the table's line agreed with the summary and the rows. A drag and a flip on 100 of them changed no figure.
- About 35 odd pastes: the same text twice, look-alike headings, quotes, tabs, semicolons, offsets, AM and PM, and the typos and nights that README.md names.
- The table's search and filters with a selection, keys in a field, replacing and forgetting records in two tabs, and full storage.
- A month with a reading a minute and 1,200 trips, which draws in 2 s, and one with a reading every 10 seconds, which takes 11 s to read and 4 s to draw.

### Bug: a click in the close-up can select the stretch beside the one that was clicked

- **Input.** Paste records, Fill in an example, Draw the strip. On Hours, zoom the close-up right in, and go Earlier until it shows 08:00 to 08:20. Click the yellow stretch at 08:09:35, which is 16 px short of its end in a window 1280 px wide.
- **Right answer.** The fetching stretch, 08:04 to 08:10, with 0.0% paid. README.md says that a click in the close-up selects a stretch of one color, and that's the one under the pointer.
- **What it did.** It selected the carrying stretch, 08:10 to 08:40, with 100.0% paid. Pointing there reads "Carrying 15.0 mi" over yellow.

A short stretch can be missed wherever it's clicked. Take readings of 100, 102, 104, 106 and 108, every five minutes from 08:00, and trips A 08:00:00/08:02:00/08:10:05 and B 08:10:05/08:10:55/08:20:00. The fetching between the rides is 32 px wide. Five clicks from one end of it to the other each selected a ride, though the N key reaches it. On Miles, a click just inside the end of a stretch can select the next one too.

### For the owner to decide

Each of these was seen, and could mislead or cost a user. None breaks a written rule of the page. The first four get no warning.

1. **A canceled job that has a pickup time is paid.** With the headings `trip,accepted,pickup,dropoff,canceled`, a job accepted at 08:00, with pickup 08:05, no drop-off and canceled 08:20, is a Solo ride. The dialog says "0 canceled", and its 6.0 of 8.0 miles make 75.0% paid. An export could write a no-show this way.
2. **One mistyped drop-off can make a whole day paid.** A ride from 08:10 to 20:30, meant as 08:30, gave 296.0 mi carrying and 94.9% paid, where 8.0 mi is right. Only a job of a day or more is left out.
3. **A corrected trip that's pasted under its old line counts as a second, shared ride.** In the ticket's case 1, another line for A, with its drop-off at 08:45, gives 5 trips, and two rows named A that are both Shared.
4. **The trips' offset sets the page's clock, though the readings' box comes first.** Readings from 20:00 to 21:00 at `-05:00`, with trips in `Z`, show as June 2, 01:00 to 02:00. Nothing names the zone, and a day then runs from 19:00 local time. README.md says only "the first offset given".
5. **A first reading that's too low can still wreck the share,** as README.md says. 48000 typed for 48400, eight hours before the next reading, took 100.0% to 1.0%. The only caution was the usual one about a rough split.
6. **A silent night that gains over 5.0 miles is blamed on the evening's last trip,** as README.md says. With 6 miles in the night, an airport run got one empty drive of 10.0 mi and 14 h 45 min. That goes into the table's line, which the manager uses to judge airport runs.
7. **A column headed `distance` is taken for miles,** as README.md says. A 10-mile ride given as 16.1 km, between hourly readings, took the share from 33.3% to 53.7%, and wasn't called overstated.
8. **The table's line counts a shared mile once,** as SPEC.md and README.md say, where the ticket asks for the Ride column's total. On the sample that's 3,378.0 mi against 3,920.5.
9. **Some likely exports lose every trip,** though each line is named: a `canceled` column of Yes and No, or a `Pickup` column of places to the left of `Pickup time`.
10. **Records that are too large to save are gone after a reload,** from the dialog too, and the older saved ones open. A month of readings every 10 seconds (7 MB) does it. A notice does say that they couldn't be saved.
11. **Forget can leave a copy in another tab.** If that tab had opened the dialog before, and opens it again, the forgotten records are still in it, and outlast a reload.
