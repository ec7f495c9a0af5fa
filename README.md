# Sailing Log to Targets

A web page that turns a racing yacht's instrument log into a polar: a table of target speeds for each true wind speed and angle, with the evidence behind every cell. It has no server, and your logs stay in your browser. It's written in Stet, whose pages are experimental.

    stet run --watch    # serves it at http://127.0.0.1:8080
    stet test           # some page tests need Chromium
    stet prove
    stet release        # writes the site to site/dist

## Using it

It opens on a simulated regatta, whose wind vane is twisted on purpose. Press **Use my own log**, and work along the stages at the top.

1. **Log.** Paste or drop any number of days, as CSV or raw NMEA 0183. A log needs the date and time, speed through the water, apparent wind speed and angle, and heading, at least every 15 seconds. Columns and units are guessed, and you can change them.
2. **Calibrate.** Correct the vane and the two speed sensors. The page suggests the offset that evens out the tacks.
3. **True wind.** See it over time, and the wind triangle for any reading.
4. **Discard.** See why each reading was left out, set the limits, and strike out stretches by hand.
5. **Targets.** Pick a percentile, give your old polar, and press a cell for its evidence.
6. **Tacks.** Compare port with starboard.
7. **Export.** Download the table with its evidence, a polar for routing, or every reading's fate.

## The rules that it keeps

**Readings under engine or during a maneuver never contribute.** A reading is judged by everything from the time to settle before it (45 seconds at first, and never under 15) until 15 seconds after it. It's discarded if in that time the engine is on or unknown, the wind changes sides, or the heading sweeps through more than the widest turn (20° at first, and never over 30°). It's also discarded near a silence of over 15 seconds, where a tack could hide. No setting turns these off.

**Each kept reading counts in exactly one cell,** that of the nearest wind speed and the nearest angle. A tie goes to the higher. The outermost rows and columns reach as far out as they do in, and a reading beyond them is discarded as off the table. Each second counts once, so a day that's pasted twice does no harm.

**A cell with too few readings keeps its old target or stays blank, and is marked either way,** on the page and in both files that have targets.

Where the brief was silent, these were decided:

- A log that doesn't record the engine gives nothing until you vouch that it was off. The page then has only your word, so strike out any motoring. Anything in an engine column that isn't plainly off or missing counts as on.
- A target is always a speed that the boat sailed, from both tacks together. Nothing is smoothed or adjusted to the middle of a cell, so the evidence shows where in the cell its readings lie.
- An old target is kept only for its exact wind and angle, so the table takes on the old polar's rows and columns. An angle that fewer than half of its winds have gets no row.
- A time with no zone is taken as UTC. A date has to have its year first, unless it's a Unix time or a spreadsheet's day number.
- True wind is relative to the water, and ignores leeway, heel and the height of the mast. There's no compass correction, since a constant one changes no target.
- The polar for routing has a row of angles and speeds for each wind, with `!` before its comments, because a plain grid can't carry the marks.

## What's proved, and what's only tested

These are proved for all readings and settings, in site/src/rules. promises.stet states the first two of the pipeline as a whole.

- No cell has a reading that's within 15 seconds of the engine being on or unknown, of a change of tack or of a turn of over 30°, or one that you struck out. The same holds for the time to settle and the widest turn that you chose. A kept reading has a neighbor within 15 seconds on each side.
- Each kept reading is in one cell and no other, that cell's wind and angle are the nearest, and the cells' counts add up to the number kept.
- A cell is measured just when it has enough readings, and its target is then their percentile, as is each tack's. Otherwise it has the old polar's speed for that wind and angle and is marked old, or there's none and it's blank. The row that's made for the exported table has the same speed and mark.
- Merging logs leaves one reading for each second that was logged, and never loses a report that the engine was on.

The rest is only tested:

- That good readings are kept, and that unsteady ones aren't. The sieve is compared with a plain model, and the pipeline with a simulated boat whose real speeds are known.
- Reading logs and old polars, the corrections, the trigonometry of true wind (and so which tack a reading is on), and the suggested offset.
- The page itself: how it joins the stages, what it shows, draws and saves, and the text of its files. Page tests compare those with short logs that were worked out by hand.

It hasn't been tried on a real boat's log, in a routing program, or in any browser but Chromium. With 260,000 readings, which is three whole days at one a second, it took about 3 seconds to load them and 0.7 to follow a change of calibration, and the page doesn't respond meanwhile.

## The code

In site/src, rules/ is the pipeline, formats/ reads and writes files, and sample/ is the simulated regatta. None of those has any state. state/ joins the stages, views/ and charts/ draw them, and tests/ has the page tests for each stage.

It uses Stet's look, data_table, tabs, dialog, toasts, range_slider, uploads and icons. Three parts were left. extra/zoomable magnifies a picture, where the timeline has to be drawn again from the readings at each zoom. data_table's grid is for editing cells, and a target that could be typed over would have no evidence. uploads' queue is for sending to a server, so only its drop zone and button are used.
