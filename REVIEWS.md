# Reviews

## 2027-01-09, at c2c8ff4

I drove the built page in Chromium. I tried odd headers, units and times in CSV and NMEA, logs that repeat or overlap, old polars in several layouts, two tabs, a reload, removing a log and adding it again, 260,000 readings, and a polar of 10,860 targets. No step took over about 3 seconds, and nothing panicked.

To try the proved rules, I compared the page with a model of my own on 40 generated sets of logs (91,773 readings), with varied calibration, turns, settling, damping, vouching, beats and runs. Every reading's fate and every target agreed, and each exported polar came back whole. All the bugs below are in reading files.

Unless it says otherwise, a log has the header `time,bsp,aws,awa,hdg,rpm` and 300 rows, one a second from 2026-06-12 10:00:00 and numbered from 0. Each is `6,10,53.1,90,0` after its time, and the settings are the first ones. That gives 6.00 kn at 90° in 8 kn, from 238 readings.

### Bugs, worst first

**1. A column called `engine_off` is read backwards, so only the motoring counts.**

- Input: the last column is `engine_off`. There are 300 rows of `6,10,53.1,90,true`, and then 300 of `7.5,10.97,46.8,90,false`.
- Right: none of the last 300 counts, since SPEC.md says that readings under engine never contribute.
- Seen: the card says "Taken for an engine: engine_off". The target is 7.50 kn, measured from 239 motoring readings, and all the sailing is "Under engine". There's no warning.

**2. A maneuver is missed if its lines give no reading.**

- Input: rows 150 to 159 are `,10,-53.1,200,0`, so the boat is on the other tack and 110° off its course, with no boat speed. Rows 160 to 199 are `4,8.94,63.4,90,0`, as it recovers.
- Right: rows 135 to 204 don't count. README.md discards a reading if the wind changes sides or the heading sweeps over 20° in its window, and the log shows both. With a boat speed of 3 in those ten rows, the page does call 70 readings a maneuver.
- Seen: no reading is a maneuver, and 20 of the 4.00 kn readings count in the cell, from 6 seconds after the second tack. The card only says that 10 lines couldn't be read.
- Likewise in NMEA, with instruments every second and RMC every 10: HDG goes from 90 to 150 for seconds 152 to 157, and no reading is a maneuver. With RMC every second, 66 are.

**3. Some stated units are ignored, and the target lands in another cell.**

- Input: each row is `7,7.15,59.7,90,0`, and the wind's column is `aws_m_s`, `AWS (m s-1)` or `AWS (meters per second)`. Or it's `aws`, over the row of units `,kn,m/s,,,`. Or that row is `,kn,m/s,°,°,`, in a file saved as Windows-1252.
- Right: 7.00 kn at 90° in 12 kn, as with `AWS (m/s)`, or that last file in UTF-8. README.md says that a unit is taken from the name or a row of units, and that m/s is known.
- Seen: 7.00 kn at 120° in 8 kn, measured from 238 readings. The names get no warning, and a row of units only "Line 2: Time is missing".
- Likewise a heading called `hdg (rads)` is read as degrees. If it goes from 1.5 to 2.5 at row 150, which is 57°, all 238 readings count. As `hdg_rad`, 60 are a maneuver.

**4. If a log's first header begins with `#`, an engine that's added by hand isn't heard.**

- Input: the header is `#time,bsp,aws,awa,hdg,rpm,Diesel`, and each row is `7.5,10.97,46.8,90,0,1800`. Add the last column under Engines.
- Right: all 300 are under engine, as they are without the `#`. README.md says that such a line is a header if it names every needed column.
- Seen: the card counts 300 readings, yet asks for all five columns, and offers the first row's values as their names. With "1800" added, it says "Taken for engines: 1800, rpm", and the target is still 7.50 kn from 238 motoring readings.

**5. After a break in an NMEA log, one reading has the instruments' values from before the break.**

- Input: each second has RMC, and then VHW, MWV, HDG and RPM. Seconds 0 to 299 are at 6.6 kn, there's nothing until 900, and 900 to 1199 are at 6 kn. Then add a CSV log of all 1,200 seconds, at 6 kn from second 300.
- Right: 10:15:00 has 6.00 kn. No log says anything else within ten minutes of it.
- Seen: the file of readings has `2026-06-12T10:15:00Z,kept,8,90,starboard,6.60,8.02,94.3`.
- With two days in one log, the second starts with the first's last values. If those were on the other tack, 46 readings are called a maneuver that never happened. A day that's pasted twice in one log, which README.md says does no harm, gains such a reading too, and kept 239 in place of 238.

**6. A small old polar with units in its top row is misread, and replaces the table.**

- Input: the lines `TWA 6kn 8kn 10kn 12kn`, `45 4.70 5.75 6.45 6.90` and `90 5.80 6.90 7.70 8.30`.
- Right: four winds at 45° and 90°, or a refusal.
- Seen: it's accepted, and the table has winds of 45 and 90 kn, and angles of 4.7°, 5.8°, 6.5° and 7.7°.

**7. A time written as hhmmss can be taken for a date, despite the date beside it.**

- Input: the header starts `date,time`, and the rows run from `2026-06-12,050000` to `2026-06-12,050459`.
- Right: readings on 12 June 2026, or lines that are listed as unread.
- Seen: 300 readings a day or more apart, from 21 November 2036. None is kept, and the reason that's given is "Near a gap".

### For the owner to decide

Each of these follows README.md or the ticket, but could hurt.

- **Damping lets a sensor's spike into the table.** With one boat speed of 40 in row 150, the target is 6.00 with no damping, which discards the spike as unsteady. With 30, it's 6.56.
- **Damping lets in the recovery from a tack that a gap hides.** The log is on port until row 299, and silent for 70 seconds. It then has 30 seconds at 4 kn on starboard, and the rest at 6. With a damping of 30, readings that were logged at 6.00 count from 5.70 up.
- **Damping departs from the ticket,** by leaving motoring, maneuvers and what's struck out from the means of good readings. That keeps the brief's rule. But they still count in the swings: when steady sailing ends in motoring at 2 kn, a damping of 30 makes 15 good readings unsteady.
- **A guessed column isn't shown until Columns and units is opened.** With `Boat speed` at 6 and `BSP (target)` at 6.8, the page takes the second, and calls 6.80 kn measured.
- **An engine with an unknown name isn't heard.** With `rpm` at 0 and `Diesel` at 1800, 238 motoring readings count. If `Diesel` is only in a later header of the log, it isn't offered under Engines, and that day has to be added as a log of its own.
- **Vouching can cover motoring that the logs point to.** In each of these cases, motoring at 7.5 kn became the target:
  - RPM comes every 2 minutes, and the engine starts just after a 0.
  - RPM says 1800 every 5 minutes, and the log is split into two files. In one file, none counts. In two, 239 do.
  - In NMEA, the engine says "on" late in a GPS silence of over 10 minutes, and "off" 5 minutes later. Then 248 count.
- **Two GPSs that are an hour apart, and take turns in bursts of 25 seconds, both count.** Five minutes gave 475 kept readings.
- **Moving a beat can lose readings.** The 238 that a beat of 31° measures are off the table once it's 44°.

## 2027-01-09, at a2f9580

This review looked where the one above didn't, again in Chromium. The code is the same, so bugs 1 to 7 are still open, and the numbers go on from there. Logs are written as above.

I tried a season's worth of logs, downloads just after a reload, the vane check, more layouts of old polar, logs that are joined or have remarks, and striking out and restoring. These showed no bug:

- The sample's evidence and the three leads under Tacks, which I worked out again from its file of readings.
- Logs and settings that were saved by the builds at 7be774f and bbd9ea8. They give the same readings and polar today.
- Storage that's full, which the page warns of, and an engine's reports in a log of their own, newest first.
- Files of 180 MB, which took 7 seconds in NMEA and 16 in CSV.
- 5,600 random presses and entries, on tiny and extreme logs. Nothing panicked.

### Bugs, worst first

**8. After a reload, the table and the downloads leave out the logs that are still being read, with no warning.**

- Input: add a log with no engine column, whose rows are `7.5,10.97,46.8,90` on 11 June, and vouch for it. Add 30 logs, one a day from 12 June, each with 14,400 rows of `7,13.9,59.7,90,0`. Last, add the first log's rows again, with an rpm of 1800. Reload, go to Export, and download the table.
- Right: the same file as before the reload, with one measured cell, from 430,140 readings. Or else a wait, or a warning as for a lost log. SPEC.md says that readings under engine never contribute.
- Seen: the file has 7.50 kn at 90° in 8 kn, measured from 238 motoring readings, and the other cell has only 57,352 readings. Export shows no warning, and neither does the file. Only the cards under Log say "Reading…". The logs took 14 seconds to come in, and with bug 10 they can take minutes.

**9. An old polar's first wind can be dropped without a warning.**

- Input: the lines `6 45 4.7 90 5.8 150 4.1`, `8 45 5.7 90 6.9 150 5.3` and `10 45 6.4 90 7.7 150 6.4`, with a tab at the end of the first. Or end that line with ` ! light air, a guess`, or write its 5.8 as `5,8`.
- Right: nine old targets, or a refusal, which is what the tab gets on the second line. README.md says that no old target is left out without a warning.
- Seen: it's accepted, and the table has only 8 and 10 kn. The three targets for 6 kn are gone, along with their column, and there's no warning.

**10. A season of daily logs takes minutes to open, on every visit.**

- Input: 120 logs, one a day, each with four hours of varied sailing at a row a second. Open them all at once, and then reload. The page says "Add as many days as you like".
- Right: about 9 seconds, which is what the same 1,728,000 readings take in one file.
- Seen: 135 seconds to add them, and 156 after a reload. With 60 logs, a reload takes 44 seconds, against 4 for one file.

**11. If one day doesn't end in a line break, the next day's header is missed and its columns are misread.**

- Input: paste the usual log without its last line break. Straight after it, paste a day with the header `time,aws,bsp,awa,hdg,rpm` and rows of `10,6,53.1,90,0`, from 13 June. Then add the readings. Joining two such files does the same.
- Right: both days give 6.00 kn at 90° in 8 kn, or the second day's rows are listed as unread. README.md says that a later header has its columns found afresh.
- Seen: 10.00 kn at 150° in 8 kn, measured from 238 readings, which is the wind's speed taken for the boat's. The card only says that 1 line couldn't be read. A later header's `aws (m/s)` is missed in the same way.

**12. A row of units is ignored if a blank line comes before it.** This is like bug 3, but the row itself is one that the page knows.

- Input: the usual header, a blank line, `UTC,kn,m/s,deg,deg,rpm`, and rows of `7,7.15,59.7,90,0`. Or there's no blank line, and every line ends in CR CR LF, as Python's csv module often writes on Windows.
- Right: 7.00 kn at 90° in 12 kn, as with CR LF and no blank line.
- Seen: 7.00 kn at 120° in 8 kn, measured from 238 readings. The row of units isn't even listed as unread.

**13. The vane check misses a badly twisted vane, and gives a false reason.**

- Input: 300 rows of `6,14,42,45,0`, and then 300 of `6,14,-22,315,0`. That's a boat beating at 32° apparent, with its vane 10° out.
- Right: "Set the vane to −10.0°". README.md says that the page suggests the offset that evens out the tacks, and the slider goes to 30°. With 40 and −24, it does suggest −8.0°.
- Seen: "This check needs 100 steady upwind readings on each tack", though each has 239. Nothing says "Check the vane". Starboard's readings make a target at 60°, and port's are off the table. With −10° set by hand, all 478 count at 52°.

### For the owner to decide

- **The vane check takes a close reach for a beat.** With a straight vane, 300 rows at 26° apparent on each tack and then 600 at 37° on starboard, it says "Set the vane to −5.5°".
- **A remark in a log can end the day.** README.md's rule takes `Wind dropped, waited, had lunch, changed jib, motored home` for a header. Every row below it is then unread, with the reason "It has more values than its header has names", and Targets doesn't warn. Those rows' reports of the engine are lost too. With 1800 rpm in them, and a vouched log of the same minutes, 238 motoring readings counted.
- **A wind angle whose side is in another column is always starboard.** With `awa` from 0 to 180 and `side` as L or R, 478 readings from both tacks were all called starboard, with no warning.
- **A zone in the time column's name is ignored.** Under `Time (UTC+2)`, times are taken as UTC. With a UTC log of the same five minutes, 476 readings were kept in place of 238.
- **An old polar's corner isn't read.** Under `TWA\TWS (m/s)`, the winds are taken as knots. Under `TWS\TWA`, with angles across the top that stop at 90°, the table gets winds of 40 to 90 kn, much as in bug 6.
- **Speed made good uses the cell's angle, and not the one that was sailed.** 6.00 kn at 158° is shown as "Best downwind 165°, 5.80 kn made good", where the boat made 5.56.
- **A struck stretch covers days that are added later.** Strike out from the end of 12 June to the start of 14 June, which are side by side in the timeline, and then add 13 June. All of it is struck out.
- **A decimal comma splits a row or a column in two.** Under Rows and columns, the angle `42,5` makes rows at 5° and 42°, though a beat's field takes it as 42.5°.
