# Reviews

## 9 January 2027, of ab0286a

Two small bugs were found. No magnitude, mean or Julian date was worked out wrongly.

**Tried,** on the built page in Chromium, unless it's about a full disk:

- 180 generated nights (727 report lines) and their tables of months, against a model written for
  this review. They had ties, limits, reversed scales, both noons, midnight, month ends, 1900 and
  1969, and clocks from UTC-12 to UTC+14. Every time, magnitude, mark, count and mean matched.
- Double presses, Undo, odd counts of steps, dates typed slowly, corrections made days later, and
  both changes of summer time.
- Two tabs, also with one frozen or brought back by Back. A full disk during an entry, a join and a
  deletion, in the simulated browser.
- The curve's axis and My nights, with 30 nights, from 320 to 1280 pixels wide. Printing.
- One night of 480 lines took 1.4 s to log, and one of 2,000 took 9 s. Later changes took under 1 s.

### Bugs

The device is on UTC in both.

**1. After an entry's time is corrected, the date checks forget when it was typed.**

- *A wrong date goes out unquestioned.* At 14:00 on 1 March 2027, begin a night, give it the
  morning's date, 1 March, and log `SS Ard 12:30 B5V5C`, meaning half past midnight. At 09:00 on
  2 March, press the daytime check's "Make it 00:30".
  - Right: the look stays out of the report, and the date is questioned. It's now timed over ten
    hours after it was typed, and README.md ("Dates") keeps such an entry out. The page does just
    that if the button is pressed at once.
  - The page: no check, and a sure `11.2` at 2027-03-02 00:30, a day late.
- *A right date is put in doubt.* At 09:00 on 1 March 2027, log only `SS Ard 22:00 <E` for
  28 February. On 15 April, correct its time to 22:10.
  - Right: no check, as when only its neighbor is corrected. README.md questions a date if every
    entry was typed 31 days or more late, and this one was typed the next morning.
  - The page: "This night was 45 days before you typed it up", with an offer to move it to
    28–29 March. The report says "The night's date is in doubt."

The test "only a new time makes an entry count as typed again" shows that some of this is meant, but
README.md doesn't give that rule.

**2. The printed report cuts off the ends of its remarks.** For 20 February 2027, log
`SS Ard 15:10 <F`, `SS Ard 15:35 <F` and `SS Ard 15:45 B5V5C`, and print with the usual margins.

- Right: the first line ends `not seen; looks differ by 2.25; daytime`, as on the screen. README.md
  offers printing as a way to send the report, and says that what shows is exactly what's sent.
- The page: it ends `; day` on A4, and inside that word on Letter, and a scroll bar is printed.
- With one-inch side margins on A4, a figure is cut too. `SS Ard 23:30 <F`, `SS Ard 23:55 <F` and
  `SS Ard 00:05 B5V5C` print `not seen; looks dif` and `looks differ by 2.2`, where both gaps are 2.25.

### For the owner to decide

Each of these was seen, and may be what you want.

1. **Before 17:00, "New night" is yesterday's.** In Stockholm at 16:50 on 9 January 2027, when it's
   dark, `SS Ard 16:30 B5V5C` and `R Luc 16:35 D1V1E` go out dated 8 January, with no check or
   reminder. The heading does show the date.
2. **A chosen clock isn't carried to the next night.** On a device in Paris, choose UTC, log a night,
   and press "New night". It's back on UTC+1, so a 22:00 from a notebook kept in UT goes out as 21:00.
3. **One observer's name is on every night.** Log two nights as Ada, and change the name to Ben in
   the second. The first's report now says Ben, though one night should never change another's report.
4. **Logs that aren't joined aren't compared.** `SS Ard 22:00 B5V5C` in one and `SS Ard 22:05 E5V5F`
   in another, for one evening, stay sure after "Keep both". Their month is `12.2` with no `:`, though
   they're 1.95 apart.
5. **The hour that repeats can't be typed as the clock showed it.** In London on 30–31 October 2027,
   a look at 01:50 and a later one at 01:10 are reported in the wrong order. The page warns that the
   clocks change, but the report has no note of it.
6. **"Undo brings it back" doesn't always hold for a deleted night.** It's gone for good once another
   tab presses "New night", or after 200 more steps, a limit that README.md doesn't give. On a full
   disk, the deletion is saved but its Undo isn't. The page says that it couldn't save, and a reload
   then loses the night.
7. **A refused count of steps brings a stray warning.** Type `2.5` as the steps, and press "New night"
   or "Eyepiece". A notice says "This page has changed, and your text may not have been saved."

## 9 January 2027, a second look, of 2bb5ab0

Two more small bugs were found. The code hasn't changed since the review above, so its bugs stand.

**Tried,** on the built page in Chromium:

- 300 generated disagreements, each with a lookalike or reversed steps planted in it. The suspects
  were just those of a separate model, and the button that mends each ended its disagreement. The
  planted mistake came first in 276, and was a rival in 21. In 3, the eye's own error hid it.
- About 200 generated nights in five time zones, with the right date or a usual slip. No right date
  was questioned. Of 144 wrong ones, 117 were put right, 17 weren't caught, and 10 were offered
  another wrong date.
- A night saved by the page as built at 33120f7, a killed browser, a database that won't open, and
  clearing the site's data while the page is open.
- Odd text in lines and counts of steps, Undo by key, four other locales, and what's copied and
  downloaded. 260 nights in 260 months, and the last pages of the log and of My nights.

### Bugs

The device is on UTC in both.

**1. After the computer sleeps, tonight's looks can go into last night's log with no reminder.** At
03:00 on 21 February 2027, begin a night and log `SS Ard 22:00 B5V5C`. Leave the page open, and let
the computer sleep until 03:00 on the 22nd. Then fill in the new night's `SS Ard 23:10 C5V5D`, and
add it about 20 seconds after waking.

- Right: "This log is for 20–21 February 2027" shows on waking, as it does if the page is opened
  afresh then. README.md ("An old log") promises it once a later night has begun, and after 12 hours
  without an entry. Both hold here, and nothing else can catch this date.
- The page: no reminder, before the entry or after it. The look goes out a day early, as a sure
  `11.9` at 2027-02-20 23:10, with "Nothing is left to look at". When nothing was typed, the
  reminder came 54 seconds after waking.
- The sleep was imitated, since this machine can't sleep. The tab was frozen and woken, with its
  clock put forward a day and its timers left where they were.

**2. The log never says that a daytime look disagrees, even after "It was dark".** For 20 February
2027, log `SS Ard 15:20 B5V5C`, `SS Ard 15:49 B5V5C` and `SS Ard 15:51 E5V5F`, and press "It was
dark" for each.

- Right: the log says "Disagrees" of all three. README.md says that when two lines conflict "the log
  says so of all their entries", and that a look which was dark "counts like any other".
- The page: the log says only "Daytime" of each. The check and the report are right, but after
  "Report as uncertain", nothing in the log or the checks shows the conflict.

### For the owner to decide

Each of these was seen, and follows README.md's rules.

1. **A mend can turn a doubt into a sure, wrong figure.** For 20 February 2027, log
   `R Luc 22:00 E10V2F` (11.9) and `R Luc 22:05 E2V10F` (11.1). Either could be reversed, and the
   forecast is 11.8. The only mend swaps the first, and leaves a sure `11.1` with no check. Rivals
   are named, but have no button.
2. **The date that's offered can be wrong too, and nothing says that another fits.** In Kathmandu on
   19 July 2027, give the 15th's `U Lut 21:44 A6V4B`, `W Fus 23:46 B9V1C` and `R Luc 0:48 A6V4B` the
   evening of the 14th. The page offers only the 13th, and then finds nothing in doubt.
3. **A night that's kept in UT can be split at its noon.** In Sydney, noon UT is 23:00 in summer.
   With the clock on UTC, `SS Ard 11:50 B5V5C` and, 20 minutes later, `SS Ard 12:10 E5V5F` are only
   questioned as daytime. After "It was dark", both go out as sure, in the wrong order, and the
   first is a day late.
4. **A winter evening on a twelve-hour clock isn't questioned before 7.** `SS Ard 6:50 B5V5C`,
   meaning 18:50 and typed after that morning, goes out twelve hours late with no check.
5. **Practice in the eyepiece can go out as real.** An empty log says "Press Eyepiece under a chart
   to practice". An entry made from that invented sky is in the night's report, with no label.
6. **An estimate is rounded twice.** `SS Ard 02:00 A7V4B` is 10.545, which is logged as 10.55 and
   reported as `10.6`. By hand, the nearest tenth is 10.5.
