# Sailing Log to Targets

This web page turns a racing yacht's instrument log into a polar. A polar is a table of the speeds that the boat should make, called targets, at each true wind speed and angle, and routing programs use one to plan a course. The page corrects the sensors, discards motoring, maneuvers and unsteady sailing, and shows the evidence behind every target.

It has no server, so your logs stay in your browser. It's written in Stet, whose pages are experimental. It hasn't been tried on a real boat's log, in a routing program, or in any browser but Chromium.

## Making your first target

Run `stet run --watch`, and open http://127.0.0.1:8080. The page opens on a simulated regatta, whose wind vane is twisted on purpose. Press **Use my own log**, paste this log, and press **Add these readings**.

```csv
time,bsp,aws,awa,hdg,rpm
2026-06-12 10:00:00,5.9,10,53,90,0
2026-06-12 10:00:15,6.0,10,53,90,0
2026-06-12 10:00:30,6.1,10,53,91,0
2026-06-12 10:00:45,6.0,10,53,90,0
2026-06-12 10:01:00,5.9,10,53,89,0
2026-06-12 10:01:15,6.0,10,53,90,0
2026-06-12 10:01:30,6.2,10,53,91,0
2026-06-12 10:01:45,6.1,10,53,90,0
2026-06-12 10:02:00,6.0,10,53,90,0
2026-06-12 10:02:15,5.9,10,53,89,0
2026-06-12 10:02:30,6.0,10,53,90,0
```

Each row is a reading of the time, the boat's speed through the water, the apparent wind's speed and angle, the heading and the engine's revs. Go to **Targets**, type 5 under **Fewest readings**, and press Enter. The cell for 90° in 8 knots now has a measured target of 6.10 knots, which is the 75th percentile of its 5 readings. The other six were discarded, because a tack could be hiding just beyond either end of the log.

With a real log, put **Fewest readings** back to 60, and work along the stages at the top.

1. **Log** takes any number of days, as CSV or raw NMEA 0183. It needs those first five values at least every 15 seconds. It guesses the columns and units, so check them on each log's card.
2. **Calibrate** corrects the vane and the two speed sensors, and may suggest an offset that evens out the tacks.
3. **True wind** shows the wind with the boat's own motion taken out.
4. **Discard** shows why each reading was left out. You set the limits and the damping there, and strike out stretches by hand.
5. **Targets** shows the table, and the evidence for any cell that you press. You pick the percentile there, give your old polar, and set each wind's beat and run, which are its upwind and downwind angles.
6. **Tacks** compares port with starboard, which means wind from the left with wind from the right.
7. **Export** downloads the table with its evidence, a polar for routing, or every reading's fate.

## Rules that must always hold

These hold of the logs and polars as the page has read them. [Known limits](#known-limits) lists the ways that it can misread one.

- **Readings under engine or during a maneuver never contribute.** A reading is judged by its window, which runs from the time to settle before it until 15 seconds after it. It's discarded if in that window the engine is on or unknown, the wind changes sides, or the heading sweeps through more than the widest turn. It's also discarded near a silence of over 15 seconds, where a tack could hide. The time to settle starts at 45 seconds and is never under 15, and the widest turn starts at 20° and is never over 30°. No setting turns these checks off.
- **Damping doesn't let them back in.** A reading that's discarded for the engine or a maneuver never reaches a target, even through a mean. Nor does one that's struck out, is stopped or has a sensor fault.
- **Each kept reading counts in exactly one cell,** and each second gives at most one reading.
- **A cell with too few readings keeps its old target or stays blank, and is marked either way,** on the page and in both files that have targets.
- **No old target that has been read is left out without a warning.** The one exception is a wind's old beat or run, while the table's is measured at another angle. That cell's evidence then compares the two.
- **An exported polar, given back with its `!` comments, loses no target, row, column, beat or run,** even a blank one.
- **No table is shown or downloaded while a log is still being read.** From when logs are given, or the page opens, until the last is in, every stage but Log says so in place of its results, even for the sample.

## The other rules, by stage

### Log

Files that are opened together are added together, so leaving the page before they're listed adds none of them. A log that's lost or gives no readings doesn't hold up the table or the downloads. Targets and Export name it in a warning, since they may be missing its record of the engine.

Of several readings in one second, the first is used, with the logs in the order that they were added. In CSV, the others' headings and wind angles aren't looked at. A time with no zone is taken as UTC. A date has to have its year first, unless it's a Unix time or a spreadsheet's day number.

**Headers.** A CSV log may have a later header, on a line of its own. Its columns are found afresh, and one that you chose or took out by hand is found by its name. A line with no time is a header if three of its names are known, or if it has five names and no number. A line that begins with `#` must also name every needed column, or have as many cells as the row below it. If a header lacks a needed column, its rows are listed as unread, so add that day as a log of its own. A row with more values than its header has names gives no reading, since its values may have moved.

**Units.** A column's unit is taken from its name, or else from a row of units. That row is the first under the names that isn't blank. It needs three units, or else one, with a cell for each name and no number. These spellings are known as words, in any case and with any punctuation, so that `m/s`, `m_s` and `m s-1` are the same. If neither the name nor that row has such a word for a speed, the last column's spellings are also found inside a word, as in `awskmh`, and are tried from the top down.

| Unit | As words | Inside a word |
|-|-|-|
| km/h | km/h, km/hr, kph, kmph, kilometers per hour, or with "kilometres" | km, kph |
| mph | mph, mi/h, miles per hour | mph |
| m/s | m/s, mps, m/sec, meters per second, meters/second, or with "metres" | m/s, mps, or ms at the end of a name that has no unit under it |
| Knots | kn, kt, kts, knot, knots, nautical miles per hour | kn, kt |
| Radians | rad, rads, radian, radians | |
| Degrees | °, °T, °M, deg, degree, degrees | |

With any other unit, such as ft/s, or with none, an angle is taken to be in degrees, and a speed in the unit that's chosen for the log's first day, which starts as knots. Each CSV log's card shows the column and the unit that were taken for each instrument, under any of its headers. The units of a log's two speeds are saved with it until you change them, and Targets and Export warn while one isn't the unit that its first header states.

**Clocks in NMEA.** One source of time and one kind of heading are followed until they stop. Of two clocks that disagree, that's the first to speak, so check the dates on the card. Two GPSs that send the same sentence are told apart by their times. A time that goes back, or over 15 seconds ahead, is a second clock's if the first carries on within the next 20 changes of time in that kind of sentence. Otherwise the clock has moved on, as to another day.

**The engine.** One running engine is enough, and the engine is only off if all of them say so. Where a log doesn't say, the engine is unknown, and nothing counts until you vouch that it was off. The page then has only your word, so strike out any motoring.

- In CSV, the page guesses which columns are engines, and doesn't ask. It hears every column with RPM, revs or "Engine Speed" in its name, and one like "Engine" or "Port motor". The card names those that it hears under any header, or says that there's none and where to add one. Under **Columns and units**, add any other, and take out a generator's.
- Zero, "off", "no", "false" and "stopped" mean off. A blank, "-", "--", "na", "n/a", "nan" and "null" are unknown, and anything else means on.
- In a column that's named for an engine and then "off", such as `engine_off`, `EngineOff`, `Port motor off` or a `Diesel off` that you add, only true, yes and 1 mean off. A missing value there is unknown, and anything else means on, even "off". The card says which columns are read this way. A name isn't read so if its "off" is in brackets or next to `=` or `/`, or if it also has "on", "run" or "running" outside brackets, as in "Engine on/off" and "Engine (0=off)". No other name turns a value round.
- In NMEA, only RPM sentences are read. A zero that's marked invalid is unknown, and so is an engine that has been silent both for over 5 seconds and since the GPS's previous time.
- A report that an engine is on counts against every log, whatever you vouch for, and even if its line gives no reading or has a stray quote or a wrong checksum. It lasts until that engine's next word, on or off, if the same log gives that at most 10 minutes later. If not, the blanks after it are unknown, since many engines just go silent when they stop. A zero with a wrong checksum, or in a row that has too many values, counts as the next word but doesn't stop the engine.
- An engine is known by its column's name, or by its number in NMEA, so it isn't followed to a new name or into another log. Its words are taken in order of time, which in NMEA is the GPS's latest, so one that comes while the GPS is silent for over 10 minutes doesn't last past that silence. A report whose time can't be read counts against the readings next to it in its own log, and lasts as if it had come at the log's next time.

**Maneuvers on damaged lines.** A heading or an apparent wind angle counts toward a maneuver in every log even if its line gives no reading, so long as its time is known. That holds despite a stray quote, too many values or a wrong checksum, but such a line fills no silence. In NMEA, one that comes between two of the GPS's times counts in any window that reaches in between them, unless they're over 15 seconds apart. Only the kind of heading that's being followed counts there, and a wind angle of 0° that's marked invalid doesn't. So a garbled value can cost the minute around it, and two logs of one time whose compasses disagree can cost all of it.

### Calibrate and True wind

Calibration scales each speed by its own percentage, to the nearest hundredth of a knot, and adds the vane's offset to the wind angle. There's no compass correction, since a constant one changes no target. True wind is relative to the water, and ignores leeway, heel and the height of the mast. Dead ahead and dead astern count as starboard.

Both stages show undamped values, and the check of the vane uses undamped angles. Which readings that check takes for steady follows Discard, and so the damping.

### Discard

A reading is kept unless one of these reasons applies, and it gets the first that does.

| Reason | Name in the file of readings | When it applies |
|-|-|-|
| Under engine | `engine` | The engine is on in its window. |
| Engine unknown | `engine_unknown` | The engine is unknown in its window. |
| Struck out | `struck` | You struck it out. |
| Stopped | `stopped` | Its own boat speed is under half a knot. |
| Maneuver | `maneuver` | Its window has a change of tack, or too wide a turn. |
| Near a gap | `gap` | Its window reaches an end of the readings, or a silence of over 15 seconds. |
| Sensor fault | `sensor` | After calibration and before damping, its apparent wind speed is 0, or its boat speed is over twice the 50th percentile of the readings within 15 seconds of it, inclusive, itself among them. |
| Unsteady | `unsteady` | The boat's speed or the true wind swings beyond your limits within 15 seconds of it. |
| Off the table | `off_table` | No cell reaches it. |

**Damping** evens out waves. It replaces a reading's boat speed, true wind speed and true wind angle with their means, over the readings from that many seconds before it to that many after, inclusive. It runs from 0, where it starts and changes nothing, to 30, and the means stand for the reading from Discard onward.

- The means are taken after calibration, with each second once and angles off the bow. They're rounded to a hundredth of a knot or a tenth of a degree, with halves up, and each lies between the lowest and the highest of its values.
- Damping never changes a reading's tack, so it can't hide a gybe. A port reading whose mean is 0° or 180° gets 0.1° or 179.9°.
- A reading that's stopped or has a sensor fault is left as it is, and is in no mean. One that's discarded for the engine or a maneuver, or is struck out, is only in the means of others like it. So next to those a mean is of fewer, as it is at the start of a log. All of them still count in their neighbors' swings, and can make those unsteady.
- Readings that are only unsteady, near a gap or off the table are in the means.

### Targets and Tacks

A reading counts in the cell of the nearest wind speed and the nearest of that wind's angles, and a tie goes to the higher. The outermost rows and columns reach as far out as they do in. A column also reaches 10° on both sides of its beat and its run, inclusive, and its reach has no holes.

A measured target is the chosen percentile of its cell's boat speeds, from both tacks together, so it's always the speed of one of its readings. Under Tacks, each tack needs enough readings of its own. Nothing is smoothed but by the damping, or adjusted to the middle of a cell, so the evidence shows where in the cell its readings lie. It also gives the damping of a measured cell, unless that's 0.

The evidence groups a cell's readings into **spells**, since many readings from one spell say less than as many from ten. A new spell begins when the cell's next reading is on the other tack, or comes over 60 seconds after its last.

Speeds made good are compared as they're shown, in hundredths of a knot. The best upwind and downwind are chosen among all of a wind's targets in the table, and the page says when one is old.

**Beats and runs.** Each wind may have a beat angle from 20° to 55°, and a run angle from 130° to 180°, in tenths. They're saved, and go when their wind does. Their cells are like any other, and the rows Beat and Run show them with their angle and speed made good. If one is at a row's angle, there's one cell, which both rows show and each file has once. Giving a wind such an angle loses no reading, though moving or clearing one can, and none of that changes another wind's cells. There are three ways to set them.

- You can type or clear them under **Rows and columns**.
- An old polar replaces them all. Of each wind's targets that get no row, the one in the beat's range that makes the most good gives its beat, and likewise its run. A tie goes to the higher angle.
- **Use the angles I sailed** takes each wind's readings in the beat's range that are kept or only off the table, from both tacks. Their 50th percentile angle, to the nearest degree with halves up, becomes the beat if its cell would then be measured. The runs are done next, so if no row lies between the two, a new run can take readings from a new beat. The page says what moved.

**The old polar.** An old target is kept only for its exact wind and angle, so the table takes on the old polar's rows and columns. Unless this page exported the polar, an angle that fewer than half of the winds have gets no row. If its columns are only parted by spaces, a missing target has to be written as 0. **Use none** leaves the table's angles as they are.

A polar with too few or too many rows or columns for a table leaves the present ones, and its beats and runs come from its targets that have none of those rows. So do those of a polar that was saved before there were beats and runs, though they aren't put in the table until you give it again.

Targets and Export say how many old targets have no cell, and **Rows and columns** can bring those in. They also warn if the old polar has two speeds for one cell, of which the first is used.

### Export

The table's file lists its cells by angle and then by wind, with beats and runs among the rest. The polar for routing has a row of angles and speeds for each wind, because a plain grid can't carry the marks. Its comments begin with `!`, and those such as `! 10 kn, run at 150, also a row` give the beats and runs. Another gives the damping, unless that's 0, but doesn't set it when the polar is given back.

## Known limits

Each of these can give a wrong target or lose a good one, often with no warning.

**Reading a log**

- If a log's first header begins with `#`, an engine that you add by hand isn't heard, so delete that `#` before you add the log.
- If one day doesn't end in a line break, the next day's header is missed and its rows are read by the wrong columns, so add each day as a log of its own.
- A time written as hhmmss can be taken for a date, despite the date beside it, so write it with colons.
- After a break in an NMEA log, or where a day is pasted into it twice, one reading has the instruments' values from before, so add each unbroken part once, as a log of its own.
- The page can guess the wrong column, such as `BSP (target)` over `Boat speed`, or miss a unit, so check the card and change them under **Columns and units**.
- A remark with five or more parts between commas can be taken for a header, which loses the rows below it and their reports of the engine, so delete it if the card lists unread lines.
- A wind angle whose side is in another column is always taken for starboard, so give port angles a minus sign.
- A zone in the time column's name is ignored, which can make two logs of one time both count, so put the zone on each time.
- Two GPSs that disagree, and take turns in bursts of over 20 seconds each, both count, so take one's sentences out.

**The engine**

- A column with an unknown name, such as "Diesel", isn't heard, so add it under **Columns and units**, and if it's only under a later header, first add that day as a log of its own.
- A column like `engine_stopped`, `Sailing` or "Engine (1=off)" is read backwards if it's taken for an engine, so rename it in the log to something like `engine_off`.
- Vouching can cover motoring that starts between two sparse reports, spans two files or begins while the GPS is silent for over 10 minutes, so look for it under Discard and strike it out.

**Calibrating and discarding**

- The check of the vane can miss one that's 10° out or more, and wrongly say that it has too few readings, so set a rough offset by hand first.
- That check can also take a close reach for a beat and suggest a wrong offset, so only follow it if you beat about as much on each tack, and its two heaps look alike.
- Damping can carry the recovery from a tack that a gap hides into a target, so strike out the first minutes after a gap.
- A sensor fault isn't found in a frozen sensor, a masthead that reads a little above 0, a fouled paddlewheel that reads over half a knot, a spike in the wind, or a spike in boat speed that's twice or less or lasts for over half of the readings around it, so strike those out, most of all if you use damping.
- A struck stretch also covers any day that you later add inside it, so strike out each day by itself.

**Old polars and the table**

- An old polar's first wind is dropped if its line is malformed, as by a tab at its end, a comment or a decimal comma, so check that the table has that wind, and mend the line if not.
- A small old polar with units in its top row, as in `TWA 6kn 8kn`, is misread and replaces the table, so delete the units.
- An old polar's corner isn't read, so give its winds in knots, across the top.
- Under **Rows and columns**, a decimal comma splits a row or a column in two, so write 42.5 and not 42,5.
- Speed made good uses a cell's angle and not the one that was sailed, so check the mean angle in its evidence before you trust the best upwind or downwind.

## What's proved, and what's only tested

The proofs hold for all settings in their ranges, and for all logs as the page has read them. They're about the calls that return, and it isn't proved that the code never panics.

- No cell has a reading, or a mean that takes one in, that's struck out, is stopped, has a sensor fault, or has the engine or a maneuver in its window, in any log. Of several readings in one second, only the first's heading and wind are looked at. A cell's readings are those that were logged, with your corrections and the means that are described above.
- A reading is kept just when none of the reasons under Discard applies, and then counts in one cell, which has the nearest wind and angle. Which reason a discarded one gets is only tested, and so are a tie between winds and how far the outermost rows and winds reach.
- A cell is measured just when it has enough readings, and its target is then their percentile. Otherwise it's marked old or blank, and the values for both files agree. The file of readings names the cells that counted them.
- Giving a wind a beat or run that it didn't have loses no reading, and giving or moving one changes no other wind's cells. One wind's sailed angle is taken just when its cell would then be measured.
- An old target with no cell is noted for a warning, with the one exception above.
- One line of a log that's found to have a time and a running engine always records that, and no later line takes it back.

The rest is only tested, by cases worked out by hand, by plain models on generated logs, and on a simulated boat whose real speeds are known. That includes finding a log's columns, units, times, engines and stray headings, the trigonometry of true wind and so each reading's tack, the check of the vane, reading old polars, and speeds made good. It also includes the text of the files, that an exported polar comes back whole, and all that the page itself joins, shows, warns of, waits for and saves.

## The code and its tests

    stet test --scripts   # runs the tests; the scripts need Python, and they and some page tests need Chromium
    stet prove            # proves the claims
    stet release          # writes the site to site/dist

| Place | What's there |
|-|-|
| site/src/formats | This reads and writes the files. columns.stet and nmea.stet go through a log's lines, and recorder.stet makes a `Log` of what they find. |
| site/src/rules | This is the pipeline, which goes through sources, wind, damping, sieve, bins and polar. promises.stet and table_promises.stet state the rules that span several stages. |
| site/src/sample | This is the simulated regatta. Like the two above, it has no state. |
| site/src/state | This holds the logs and settings, and pipeline.stet joins the stages. |
| site/src/views, charts | These draw the page. |
| site/src/tests | These are the page tests, which share fixtures.tests. Other tests lie beside their code, and share rules/helpers.tests. |
| test, slow | These scripts drive the built page in Chromium. The one in slow/ is run by hand. |

With 260,000 readings, which is three whole days at one a second, loading takes a second or two and following a slider takes about a third of a second, and the page doesn't respond meanwhile. It's slower if the log has many headings in each second. slow/many_logs.py times a season of 1,728,000 readings, which takes about 6 seconds to open or reload.

The page uses Stet's look, data_table, tabs, dialog, toasts, combobox, range_slider, uploads and icons. It leaves extra/zoomable, which magnifies a picture where the timeline has to be drawn again at each zoom. It leaves data_table's grid, since a target that could be typed over would have no evidence, and uploads' queue, which is for sending to a server. The angles that moved are listed under their button and not in a toast, since there can be many to check against the table.
