# Sailing Log to Targets

A web page that turns a racing yacht's instrument log into a polar: a table of target speeds for each true wind speed and angle, with the evidence behind every cell. It has no server, and your logs stay in your browser. It's written in Stet, whose pages are experimental.

    stet run --watch    # serves it at http://127.0.0.1:8080
    stet test --scripts # the scripts need Python, and they and some page tests need Chromium
    stet prove
    stet release        # writes the site to site/dist

## Using it

It opens on a simulated regatta, whose wind vane is twisted on purpose. Press **Use my own log**, and work along the stages at the top.

1. **Log.** Paste or drop any number of days, as CSV or raw NMEA 0183. A log needs the date and time, speed through the water, apparent wind speed and angle, and heading, at least every 15 seconds. Columns and units are guessed, and you can change them.
2. **Calibrate.** Correct the vane and the two speed sensors. The page suggests the offset that evens out the tacks.
3. **True wind.** See it over time, and the wind triangle for any reading.
4. **Discard.** See why each reading was left out, set the limits and the damping, and strike out stretches by hand.
5. **Targets.** Pick a percentile, give your old polar, set each wind's beat and run, and press a cell for its evidence.
6. **Tacks.** Compare port with starboard.
7. **Export.** Download the table with its evidence, a polar for routing, or every reading's fate.

## The rules that it keeps

**Readings under engine or during a maneuver never contribute.** A reading is judged by everything from the time to settle before it (45 seconds at first, and never under 15) until 15 seconds after it. It's discarded if in that time the engine is on or unknown, the wind changes sides, or the heading sweeps through more than the widest turn (20° at first, and never over 30°). It's also discarded near a silence of over 15 seconds, where a tack could hide. No setting turns these off.

**A heading or an apparent wind angle counts toward a maneuver even if its line gives no reading,** so long as its time is known. That holds whatever else is wrong with the line, even a stray quote, too many values or a wrong checksum, and it counts against every log. In NMEA, one that comes between two of the GPS's times counts in any window that reaches in between them, unless they're over 15 seconds apart. Only the kind of heading that's being followed counts there, and a wind angle of 0° that's marked invalid doesn't. Such lines give no reading, and fill no silence. So a garbled value can cost the minute around it, and two logs of one time whose compasses disagree can cost all of it.

**Damping replaces a reading's boat speed, true wind speed and true wind angle with their means,** over the readings from that many seconds before it to that many after, inclusive. It runs from 0, where it starts and changes nothing, to 30. The means are taken after calibration, with each second once and angles off the bow, and are rounded to a hundredth of a knot or a tenth of a degree, with halves up. Each lies between the lowest and the highest of the values that it's the mean of. They stand for the reading from Discard onward, while Calibrate and True wind show undamped values. Unless the damping is 0, a measured cell's evidence gives it, and so does a comment in the polar for routing, which doesn't set it when it's given back.

**Damping doesn't let the engine or a maneuver back in.** A reading that's discarded for the engine, on or unknown, or for a maneuver, or that you struck out, is left out of the means of all readings that aren't. So next to those a mean is of fewer, as it is at the start of a log. Their own means may take in each other. Those count in no cell, but can make the readings next to them unsteady. Readings that are only unsteady, near a gap or off the table are in the means, so the recovery from a tack that a gap hides can reach a target.

**A reading that's stopped or has a sensor fault never reaches a target, even through a mean.** After calibration and before damping, a reading has a sensor fault if its apparent wind speed is 0, or its boat speed is over twice the 50th percentile of the readings within 15 seconds of it, inclusive, itself among them. It's discarded as "Sensor fault", or `sensor` in the file of readings, and that reason comes after "Near a gap" and before "Unsteady". A reading is stopped if its own boat speed is under half a knot. Damping leaves both kinds as they are, and out of every mean, but they still count in their neighbors' swings.

That rule doesn't catch a sensor that's frozen at a likely value, a masthead that reads a little above 0, a fouled paddlewheel that reads low but over half a knot, or a spike in the wind. Nor does it catch a spike in boat speed of twice or less, or one that lasts for over half of the readings around it. Short ones are usually unsteady, but damping can carry them into a target. Strike those out.

**An engine that's on stays on until its next word,** on or off, if the same log gives that at most 10 minutes later. That holds in CSV and NMEA, whatever you vouch for and whether or not those lines give readings, and it counts against every log. If the next word comes later, or never, the blanks are unknown, since many engines just go silent when they stop.

**The page guesses which columns are engines, and doesn't ask.** Each CSV log's card names those that it hears, under any of the log's headers, or says that there's none and where to add one. Check that: if "RPM" is 0 and a column called "Diesel" says 1800, the readings count until you add that column.

**In a column that's named for an engine and then "off", true, yes and 1 mean that the engine is off.** A missing value there is unknown, and anything else counts as running, even "off". That covers `engine_off`, `EngineOff`, `Port motor off` and a `Diesel off` that you add, and the card says which columns are read this way. It doesn't if "off" is in brackets or next to `=` or `/`, or if the name also has "on", "run" or "running" outside them, as in "Engine on/off" and "Engine (0=off)". No other name turns a value round. So `engine_stopped`, `Sailing` or "Engine (1=off)", if it's taken for an engine, is read backwards: rename it in the log.

**A column's unit is taken from its name, or else from a row of units.** That row is the first under the names that isn't blank. It needs three units, or else one, with a cell for each name and no number. These spellings are known, in any case and with any punctuation, so that `m/s`, `m_s` and `m s-1` are the same:

| Unit | Spellings |
|-|-|
| Knots | kn, kt, kts, knot, knots, nautical miles per hour |
| m/s | m/s, mps, m/sec, meters per second, meters/second, or with "metres" |
| km/h | km/h, km/hr, kph, kmph, kilometers per hour, or with "kilometres" |
| mph | mph, mi/h, miles per hour |
| Radians | rad, rads, radian, radians |
| Degrees | °, °T, °M, deg, degree, degrees |

With any other, such as ft/s, or with none, an angle is taken to be in degrees. A speed is then in the unit that's chosen for the log's first day, which starts as knots. No list is complete, so each CSV log's card shows the column and the unit that were taken for each instrument, under any of its headers. Check those. The units of a log's two speeds are saved with it, and stay until you change them. Targets and Export warn while one isn't the unit that the first header states.

**Each kept reading counts in exactly one cell,** that of the nearest wind speed and the nearest of that wind's angles. A tie goes to the higher. The outermost rows and columns reach as far out as they do in, and a column also reaches to 10° beyond its beat and its run, inclusive. A reading beyond that is discarded as off the table. Each second counts once, so a day that's pasted twice does no harm.

**Each wind may have a beat angle, from 20° to 55°, and a run angle, from 130° to 180°,** in tenths. Their cells are like any other, and are shown in the rows Beat and Run, with their angle and speed made good. If one is at a row's angle, there's one cell, which both rows show and each file has once. Giving a wind such an angle loses no reading, though moving or clearing one can. None of that changes another wind's cells. The angles are saved, and go when their wind does. There are three ways to set them:

- Type or clear them under **Rows and columns**.
- Give an old polar, which replaces them all. Of each wind's targets that get no row, the one in the beat's range that makes the most good gives its beat, and likewise its run. A tie goes to the higher angle.
- Press **Use the angles I sailed**. It takes each wind's readings in the beat's range that are kept or only off the table, from both tacks. Their 50th percentile angle, to the nearest degree with halves up, becomes the beat if its cell would then be measured. Runs are done likewise, and the page says what moved.

**An exported polar, given back, loses no target, row, column, or beat or run angle,** even a blank one, so long as it still has its `!` comments.

**A cell with too few readings keeps its old target or stays blank, and is marked either way,** on the page and in both files that have targets.

**No old target that has been read is left out without a warning.** Whenever old targets have no cell, Targets and Export say how many, and **Rows and columns** can bring them in. They also warn if the old polar has two speeds for one cell, of which the first is used. The one exception is the old polar's beat or run for a wind, while that wind's is measured at another angle. That cell's evidence then compares the two. But an old polar's first line can be passed over in silence if it's malformed, so check that its first wind is there.

**No table is shown or downloaded while a log is still being read.** From when logs are given, or the page opens, until the last is in, every stage but Log says so in place of its results, even for the sample. Files that are opened together are added together, so leaving the page before they're listed adds none of them.

**A log that can't be used doesn't hold up the table or the downloads.** While one is lost or gives no readings, Targets and Export name it in a warning, since the table is made without its readings and may be missing its record of the engine.

Where the brief was silent, these were decided:

- A log that doesn't record the engine gives nothing until you vouch that it was off. The page then has only your word, so strike out any motoring. Anything in an engine column that doesn't plainly mean off or missing counts as on.
- A report that the engine was on counts against the readings of every log, even if its own line gives no reading, or has a stray quote or a wrong checksum. If its time can't be read, it counts against the readings next to it in its own log, and lasts until the engine's next word as if it had come at the log's next time.
- A log's words about an engine are taken in order of time, which in NMEA is the GPS's latest. So one that comes while the GPS is silent for over 10 minutes doesn't last past that silence. An engine is known by its column's name, or by its number in NMEA, so it isn't followed to a new name or into another log. A zero with a wrong checksum, or in a row that has too many values, counts as the next word but doesn't stop the engine.
- One running engine is enough, and the engine is only off if all of them say so. In a CSV log, every column that has RPM, revs or "Engine Speed" in its name is heard, and so is one like "Engine" or "Port motor". Under **Columns and units**, add any other, and take out a generator's. In NMEA only RPM sentences are read. There, an engine is unknown if it has been silent both for over 5 seconds and since the GPS's previous time, and so is a zero that's marked invalid.
- In NMEA, one source of time and one kind of heading are followed until they stop. Of two clocks that disagree, that's the first to speak, so check the dates that are shown for the log.
- Two GPSs that send the same sentence are told apart by their times. A time that goes back, or over 15 seconds ahead, is a second clock's if the first carries on within the next 20 changes of time in that kind of sentence. Otherwise the clock has moved on, as to another day. So two that take turns in bursts of over 20 seconds each would both count.
- Of several readings in one second, the first is used, with the logs in the order that they were added. In CSV, the others' headings and wind angles aren't looked at.
- A later header in the same log has its columns found afresh, and one that you chose or took out by hand is found by its name. A line with no time is a header if three of its names are known, or if it has five names and no number. If a needed column can't be found in it, its rows are listed as unread, so add that day as a log of its own. A line that begins with `#` is only a header if it also names every needed column, or has as many cells as the row below it.
- A row with more values than its header has names gives no reading, since its values may have moved.
- A target is always the speed of one of its cell's readings, from both tacks together. Nothing is smoothed but by the damping, or adjusted to the middle of a cell, so the evidence shows where in the cell its readings lie.
- Damping never changes a reading's tack, so it can't hide a gybe. Dead ahead and dead astern count as starboard, so a port reading whose mean is 0° or 180° gets 0.1° or 179.9°.
- The check of the vane uses undamped angles. Which readings it takes for steady follows Discard, and so the damping.
- An old target is kept only for its exact wind and angle, so the table takes on the old polar's rows and columns. Unless this page exported the polar, an angle that fewer than half of the winds have gets no row.
- A polar with too few or too many rows or columns for a table leaves the present ones, and its beats and runs come from its targets that have none of those rows. So do those of a polar that was saved before there were beats and runs, though they aren't put in the table until you give it again. **Use none** leaves the table's angles as they are.
- Speeds made good are compared as they're shown, in hundredths of a knot. The best upwind and downwind are chosen among all of a wind's targets in the table, and the page says when one is old.
- A column's reach has no holes, and takes in 10° on both sides of a beat or run. That only shows in an odd table, such as one whose rows are all above its run.
- **Use the angles I sailed** settles the beats and then the runs. So if no row lies between the two, a new run can take readings from a new beat.
- In an old polar whose columns are only parted by spaces, a missing target has to be written as 0.
- A time with no zone is taken as UTC. A date has to have its year first, unless it's a Unix time or a spreadsheet's day number.
- True wind is relative to the water, and ignores leeway, heel and the height of the mast. There's no compass correction, since a constant one changes no target.
- The polar for routing has a row of angles and speeds for each wind, with `!` before its comments, because a plain grid can't carry the marks. Comments such as `! 10 kn, run at 150, also a row` give the beats and runs. The table's file lists its cells by angle and then by wind, with beats and runs among the rest.

## What's proved, and what's only tested

The proofs hold for all logs and settings, but they take the readings as the page has read them. Finding the right columns, units and times is only tested, and REVIEWS.md lists logs and polars that are misread. Its bugs 4 to 7, 9, 11 and 13 are still open. site/src/rules/promises.stet states the rules that span several stages.

**Reading the engine from a log's text**

- A value counts as off just when it's the number zero, "off", "no", "false" or "stopped". It's unknown just when it's empty or one of six ways of saying that it's missing, and anything else is on. But in a column whose name is taken to ask if the engine is off, it counts as off just when it's the number 1, "yes" or "true".
- Under a CSV log's first header, a column is an engine's just when you've said so, or have said nothing and its name is taken for one.
- Reading a CSV row that has a time and a running engine in their columns always records that, whatever else is wrong with the row. A row's reading is only clear of the engine if each of its engine columns says off.
- Reading an NMEA line that's found to have a running engine always records that, at the GPS's latest time if there is one. A reading is only clear of the engine if the last word of every engine was off, and recent.
- In both, no later line takes back a report of the engine.

These proofs are about one line at a time. The rest of reading a log is only tested, by comparing each reader with plain models on generated logs that have several engines, several days and damaged lines:

- In both: going through the lines, splitting them, reading their numbers and times, noting which engine spoke and when, and that a good line gives a reading.
- In CSV: judging from a column's name whether it's an engine's and which way it asks, recognizing a header, and carrying your choices to a later one. A header that begins with `#` counts as a later one, even at the top of a log.
- In NMEA: recognizing an RPM sentence, telling clocks apart, choosing between them, and deciding what's recent.

**From the readings to the table**

A reading's window runs from the time to settle before it until 15 seconds after it.

- No cell has a reading whose window has a report, from any log, that the engine was on. For each reading in that window, some log says that the engine was off in that second, or doesn't say and is vouched for.
- If an engine says "on", and speaks again in the same log within 10 minutes, it's taken to be on in between, unless it has said "off". No cell has a reading whose window has any of that time, whatever is vouched for.
- No cell has a reading that you struck out, or one whose window has a silence of over 15 seconds.
- No cell has a reading whose window has readings on both tacks, or two whose headings are further apart than the widest turn. Only the first reading in each second is looked at.
- The same holds of the headings and wind angles that any log's reader has noted apart from its readings. None in the window of a cell's reading has the corrected apparent wind on the other side, or a heading further than the widest turn from any other there. Only the outermost few are noted for each second, or between two of the GPS's times, and those show any maneuver that the rest do. Finding them on their lines and dating them is only tested, on generated logs with damaged rows and sentences.
- Merging logs leaves one reading for each second that was logged, with the boat speed, wind and heading of the first. Vouching changes nothing but an unknown engine. That merging doesn't put other readings under engine is only tested.
- Calibration keeps a reading's time, engine and heading. It scales each speed by its own percentage, to the nearest hundredth of a knot, adds the offset to the wind angle, and works out true wind from those three. The trigonometry of true wind, and so which tack a reading is on, is only tested.
- With a damping of 0, Discard gets the calibrated readings unchanged. With any other, one that's stopped or has a sensor fault is unchanged too. Any other's boat speed, true wind speed and angle are the rounded means that the rules above give, and each lies between the lowest and the highest of its values. Its time, engine, heading, apparent wind and tack stay as they were.
- The means in a cell take in no reading that's struck out, or that has the engine or a maneuver in its own window, by the rules above. They may take in one that's unsteady or near a gap.
- A reading is found to have a sensor fault just when the rule above says so. No cell has such a reading, or one whose own boat speed is under half a knot, and the means in a cell take in neither.
- A reading is kept just when it's clear of the engine, maneuvers, gaps, a sensor fault and what you struck out, and its damped values pass three checks: the boat makes half a knot, the swings are within your limits, and it's on the table. It's called off the table just when that's its only fault. The reason that's given for any other discarded reading is only tested.
- Each kept reading is in one cell and no other, and the cells' counts add up to the number kept. That cell has the nearest wind, and the nearest of that wind's rows, beat and run. A tie between angles goes to the higher, and a column reaches 10° beyond its beat and its run. A tie between winds, and how far the outermost rows and winds reach, are only tested.
- A column has one cell for each of its angles, in rising order, even if a beat or run is on a row. Listing the columns' cells together, for the page's counts and the table's file, is only tested.
- Giving a wind a beat or run that it didn't have loses no kept reading. Giving or moving one changes nothing in any other wind's cells.
- For one wind's beat or run, the angle that was sailed is the rounded 50th percentile of that wind's readings in its range that are kept or only off the table. It's taken just when its cell would then have enough readings. Going through the winds, and saying what moved, is only tested.
- A cell is measured just when it has enough readings, and its target is then their percentile, as is each tack's. Otherwise it has the old polar's speed for that wind and angle and is marked old, or there's none and it's blank.
- An old target is noted as left out just when no cell has its wind and angle, or that cell has another old speed. Any other is its cell's target, unless the cell is measured. The only ones that can be left out with no warning are an old beat or run, while that wind's is measured. Which warnings the page then shows, and their counts, are only tested.

**What goes into the files**

- A row of the exported table has its cell's wind, angle, speed, mark, counts of readings, course and speed made good, and each tack's speed.
- The polar for routing marks a cell just when it has too few readings, as old or blank to match the table, and lists the table's own speed for it or none.
- In the file of readings, those that name a cell are the very ones that it counted, and a discarded reading names none.

These proofs stop at the values. Writing them as text is only tested: generated files are read back and compared with a table that's worked out separately, and the sample's three downloads are compared with each other.

**Also only tested**

- Reading the other instruments, their units and old polars, making the table's rows and columns, finding an old polar's beats and runs, speeds made good and the best of them, the suggested offset, the comparison of the tacks and the rest of a cell's evidence.
- That an exported polar comes back whole. It's tried on generated tables, and on the largest.
- That the limits tell sailing from maneuvers. The pipeline is tried on a simulated boat whose real speeds are known.
- The page itself: how it joins the stages, which of them show damped values, which logs it treats as vouched for, and what it shows, draws and saves. Page tests compare those with short logs that were worked out by hand.
- That no table is shown while a log is being read. The scripts in test/ watch the built page in Chromium, as logs are dropped, pasted, reloaded and added in another tab.

The proofs take each setting to be in its range, which is checked at run time when saved settings are read back. It isn't proved that the code never panics, and the proofs are about the calls that return.

It hasn't been tried on a real boat's log, in a routing program, or in any browser but Chromium. With 260,000 readings, which is three whole days at one a second, it took about 3 seconds to load them and 0.7 to follow a change of calibration, and the page doesn't respond meanwhile. Damping adds about 0.15 seconds to that, or to a change of limits. If the log has many headings and wind angles in each second, a change takes two or three times as long. **Use the angles I sailed** took 0.3 seconds, or 0.5 with 60 rows and 60 columns. A season of 1,728,000 readings took 7 or 8 seconds to open or reload, in one log or in 120, which slow/many_logs.py checks.

## The code

In site/src, rules/ is the pipeline, formats/ reads and writes files, and sample/ is the simulated regatta. None of those has any state. state/ joins the stages, views/ and charts/ draw them, and tests/ has the page tests for each stage. At the top, test/ and slow/ have the scripts that drive the built page.

It uses Stet's look, data_table, tabs, dialog, toasts, combobox, range_slider, uploads and icons. Three parts were left. extra/zoomable magnifies a picture, where the timeline has to be drawn again from the readings at each zoom. data_table's grid is for editing cells, and a target that could be typed over would have no evidence. uploads' queue is for sending to a server, so only its drop zone and button are used. The angles that moved are listed under their button and not in a toast, since there can be many to check against the table.
