# Empty Miles Strip

A web page that lays out one ride-hailing car's month as a colored strip, by hours or by miles, and sorts every mile into carrying, fetching, cruising or unexplained. It has no server, and pasted records stay in the browser. It's written in Stet, whose pages are experimental, and it has been tried only in Chromium.

    stet run --watch    # serves it at http://127.0.0.1:8080 (needs Node 22.15 or later)
    stet prove          # proves the claims
    stet test           # runs the tests (needs Chromium)
    stet release        # writes the site to site/dist

## Using it

- It opens on a made-up sample month. **Paste records** takes your own, and has a short example.
- Drag along the strip, click a day, or click the dates to type exact times. The paid share, the longest empty drives and the trips all follow the selection.
- **Hours** and **Miles**, or the F key, flip the axis.
- The close-up shows the overlapping trip records under the colors that they became. Click a drive or a trip to see it there.

Records are CSV, or cells copied from a spreadsheet. Readings need `time` and `odometer`, in miles. Trips need the times `accepted`, `pickup` and `dropoff`, and may have `trip`, `from` and `to`. A trip with no pickup is a canceled job. A line that can't be used is named and left out, as is a job that lasts a day or more.

Times look like `2026-06-01 18:05` or `6/1/2026 6:05 PM`. The month comes first unless the dates show otherwise. Across a clock change, give times with offsets, as in `2026-11-01T01:30-05:00`. They're all shown at the first offset given.

## The rules

Each second is in the first of these categories that fits, and so are the miles driven in it.

| Category | When |
|-|-|
| Carrying | Any passenger is aboard. These are the paid miles. |
| Fetching | A job has been accepted, and not yet picked up or canceled. |
| Cruising | The car is between two jobs that are at most an hour apart. The page lets you change that limit until it's reloaded. |
| Unexplained | Any other time, such as the drive home. |

An empty drive ends at a pickup, or when the car parks for two hours. The trip that led to it is the last one to drop off a passenger.

**The split is an estimate between readings.** The car is taken to keep a steady speed. Where readings are over 30 minutes apart, time on duty gets the miles first, at up to 60 mph, and the page says that the split is rough. On the sample, readings five minutes apart undercount the miles carried by 2.3%, and one minute apart by 0.3%.

### Proved

These hold for any readings and trips that were accepted, in any call that returns. The code is in site/src/rules.

- Every mile is in exactly one category. The stretches cover the records with no gap or overlap, and each has the table's category for all of its seconds.
- In any selection, the four categories add up to the odometer's difference, to the tenth of a mile that's shown. Their shares add up to 100%, and each is within 0.1 point.
- A mile with any passenger aboard counts once as carrying. Each category's total equals a count that goes through the selection a second at a time.
- The estimated odometer passes through every reading, and never runs backward.
- A flip keeps the same moments selected. A point on the axis of miles stands for every moment at which the odometer read that, parked time included. Getting from the pointer to that point is only tested.
- The empty drives are listed longest first, and none is passed over for a shorter one. Finding and measuring them, and naming their trips, is only tested.

### Only tested

- Reading pasted text, and choosing which lines to leave out.
- Where the miles go between sparse readings, and what counts as parked.
- The times in the summary, the table of trips, and the miles by drop-off.
- All that's drawn, including that each color's area matches its miles or hours.
- Dragging, keys, dialogs and saving. The page tests compare what shows with a morning that was worked out by hand.

## The code

In site/src, rules/ has the rules, records/ reads text, drawing/ has the geometry, sample/ makes up the month, and views/ has the markup. state.stet, pointer.stet and keys.stet have the state. The styles are in site/styles.

It uses Stet's look, data_table, code_view, uploads, icons, dialog, tooltips and shortcuts. It leaves out two parts that might seem to fit:

- **widgets/range_slider** keeps its range in the axis's own units, and a mile can't say which parked moment is meant.
- **extra/zoomable** scales a picture both ways and takes a drag for panning. The close-up zooms along one axis, is redrawn in more detail, and takes a drag for selecting.
