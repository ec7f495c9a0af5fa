# Reviews

## 2027-01-09, at c2c8ff4

I drove the built page in Chromium. I tried odd headers, units and times in CSV and NMEA, logs that repeat or overlap, old polars in several layouts, two tabs, a reload, removing a log and adding it again, 260,000 readings, and a polar of 10,860 targets. No step took over about 3 seconds, and nothing panicked.

To try the proved rules, I compared the page with a model of my own on 40 generated sets of logs (91,773 readings), with varied calibration, turns, settling, damping, vouching, beats and runs. Every reading's fate and every target agreed, and each exported polar came back whole. All the bugs below are in reading files.

Unless it says otherwise, a log has the header `time,bsp,aws,awa,hdg,rpm` and 300 rows, one a second from 2026-06-12 10:00:00 and numbered from 0. Each is `6,10,53.1,90,0` after its time, and the settings are the first ones. That gives 6.00 kn at 90° in 8 kn, from 238 readings.

### Bugs, worst first

**1. A column called `engine_off` is read backwards, so only the motoring counts.**

- Input: the last column is `engine_off`. There are 300 rows of `6,10,53.1,90,true`, and then 300 of `7.5,10.97,46.8,90,false`.
- Right: none of the last 300 counts, since SPEC.md says that readings under engine never contribute.
- Seen: the card says "Taken for an engine: engine_off". The target is 7.50 kn, measured from 239 motoring readings, and all the sailing is "Under engine". There's no warning.

**2. A maneuver is missed if its lines give no reading.**

- Input: rows 150 to 159 are `,10,-53.1,200,0`, so the boat is on the other tack and 110° off its course, with no boat speed. Rows 160 to 199 are `4,8.94,63.4,90,0`, as it recovers.
- Right: rows 135 to 204 don't count. README.md discards a reading if the wind changes sides or the heading sweeps over 20° in its window, and the log shows both. With a boat speed of 3 in those ten rows, the page does call 70 readings a maneuver.
- Seen: no reading is a maneuver, and 20 of the 4.00 kn readings count in the cell, from 6 seconds after the second tack. The card only says that 10 lines couldn't be read.
- Likewise in NMEA, with instruments every second and RMC every 10: HDG goes from 90 to 150 for seconds 152 to 157, and no reading is a maneuver. With RMC every second, 66 are.

**3. Some stated units are ignored, and the target lands in another cell.**

- Input: each row is `7,7.15,59.7,90,0`, and the wind's column is `aws_m_s`, `AWS (m s-1)` or `AWS (meters per second)`. Or it's `aws`, over the row of units `,kn,m/s,,,`. Or that row is `,kn,m/s,°,°,`, in a file saved as Windows-1252.
- Right: 7.00 kn at 90° in 12 kn, as with `AWS (m/s)`, or that last file in UTF-8. README.md says that a unit is taken from the name or a row of units, and that m/s is known.
- Seen: 7.00 kn at 120° in 8 kn, measured from 238 readings. The names get no warning, and a row of units only "Line 2: Time is missing".
- Likewise a heading called `hdg (rads)` is read as degrees. If it goes from 1.5 to 2.5 at row 150, which is 57°, all 238 readings count. As `hdg_rad`, 60 are a maneuver.

**4. If a log's first header begins with `#`, an engine that's added by hand isn't heard.**

- Input: the header is `#time,bsp,aws,awa,hdg,rpm,Diesel`, and each row is `7.5,10.97,46.8,90,0,1800`. Add the last column under Engines.
- Right: all 300 are under engine, as they are without the `#`. README.md says that such a line is a header if it names every needed column.
- Seen: the card counts 300 readings, yet asks for all five columns, and offers the first row's values as their names. With "1800" added, it says "Taken for engines: 1800, rpm", and the target is still 7.50 kn from 238 motoring readings.

**5. After a break in an NMEA log, one reading has the instruments' values from before the break.**

- Input: each second has RMC, and then VHW, MWV, HDG and RPM. Seconds 0 to 299 are at 6.6 kn, there's nothing until 900, and 900 to 1199 are at 6 kn. Then add a CSV log of all 1,200 seconds, at 6 kn from second 300.
- Right: 10:15:00 has 6.00 kn. No log says anything else within ten minutes of it.
- Seen: the file of readings has `2026-06-12T10:15:00Z,kept,8,90,starboard,6.60,8.02,94.3`.
- With two days in one log, the second starts with the first's last values. If those were on the other tack, 46 readings are called a maneuver that never happened. A day that's pasted twice in one log, which README.md says does no harm, gains such a reading too, and kept 239 in place of 238.

**6. A small old polar with units in its top row is misread, and replaces the table.**

- Input: the lines `TWA 6kn 8kn 10kn 12kn`, `45 4.70 5.75 6.45 6.90` and `90 5.80 6.90 7.70 8.30`.
- Right: four winds at 45° and 90°, or a refusal.
- Seen: it's accepted, and the table has winds of 45 and 90 kn, and angles of 4.7°, 5.8°, 6.5° and 7.7°.

**7. A time written as hhmmss can be taken for a date, despite the date beside it.**

- Input: the header starts `date,time`, and the rows run from `2026-06-12,050000` to `2026-06-12,050459`.
- Right: readings on 12 June 2026, or lines that are listed as unread.
- Seen: 300 readings a day or more apart, from 21 November 2036. None is kept, and the reason that's given is "Near a gap".

### For the owner to decide

Each of these follows README.md or the ticket, but could hurt.

- **Damping lets a sensor's spike into the table.** With one boat speed of 40 in row 150, the target is 6.00 with no damping, which discards the spike as unsteady. With 30, it's 6.56.
- **Damping lets in the recovery from a tack that a gap hides.** The log is on port until row 299, and silent for 70 seconds. It then has 30 seconds at 4 kn on starboard, and the rest at 6. With a damping of 30, readings that were logged at 6.00 count from 5.70 up.
- **Damping departs from the ticket,** by leaving motoring, maneuvers and what's struck out from the means of good readings. That keeps the brief's rule. But they still count in the swings: when steady sailing ends in motoring at 2 kn, a damping of 30 makes 15 good readings unsteady.
- **A guessed column isn't shown until Columns and units is opened.** With `Boat speed` at 6 and `BSP (target)` at 6.8, the page takes the second, and calls 6.80 kn measured.
- **An engine with an unknown name isn't heard.** With `rpm` at 0 and `Diesel` at 1800, 238 motoring readings count. If `Diesel` is only in a later header of the log, it isn't offered under Engines, and that day has to be added as a log of its own.
- **Vouching can cover motoring that the logs point to.** In each of these cases, motoring at 7.5 kn became the target:
  - RPM comes every 2 minutes, and the engine starts just after a 0.
  - RPM says 1800 every 5 minutes, and the log is split into two files. In one file, none counts. In two, 239 do.
  - In NMEA, the engine says "on" late in a GPS silence of over 10 minutes, and "off" 5 minutes later. Then 248 count.
- **Two GPSs that are an hour apart, and take turns in bursts of 25 seconds, both count.** Five minutes gave 475 kept readings.
- **Moving a beat can lose readings.** The 238 that a beat of 31° measures are off the table once it's 44°.
