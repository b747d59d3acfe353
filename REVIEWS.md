# Reviews

## 9 January 2027, of ab0286a

Two small bugs were found. No magnitude, mean or Julian date was worked out wrongly.

**Tried,** on the built page in Chromium, unless it's about a full disk:

- 180 generated nights (727 report lines) and their tables of months, against a model written for
  this review. They had ties, limits, reversed scales, both noons, midnight, month ends, 1900 and
  1969, and clocks from UTC-12 to UTC+14. Every time, magnitude, mark, count and mean matched.
- Double presses, Undo, odd counts of steps, dates typed slowly, corrections made days later, and
  both changes of summer time.
- Two tabs, also with one frozen or brought back by Back. A full disk during an entry, a join and a
  deletion, in the simulated browser.
- The curve's axis and My nights, with 30 nights, from 320 to 1280 pixels wide. Printing.
- One night of 480 lines took 1.4 s to log, and one of 2,000 took 9 s. Later changes took under 1 s.

### Bugs

The device is on UTC in both.

**1. After an entry's time is corrected, the date checks forget when it was typed.**

- *A wrong date goes out unquestioned.* At 14:00 on 1 March 2027, begin a night, give it the
  morning's date, 1 March, and log `SS Ard 12:30 B5V5C`, meaning half past midnight. At 09:00 on
  2 March, press the daytime check's "Make it 00:30".
  - Right: the look stays out of the report, and the date is questioned. It's now timed over ten
    hours after it was typed, and README.md ("Dates") keeps such an entry out. The page does just
    that if the button is pressed at once.
  - The page: no check, and a sure `11.2` at 2027-03-02 00:30, a day late.
- *A right date is put in doubt.* At 09:00 on 1 March 2027, log only `SS Ard 22:00 <E` for
  28 February. On 15 April, correct its time to 22:10.
  - Right: no check, as when only its neighbor is corrected. README.md questions a date if every
    entry was typed 31 days or more late, and this one was typed the next morning.
  - The page: "This night was 45 days before you typed it up", with an offer to move it to
    28–29 March. The report says "The night's date is in doubt."

The test "only a new time makes an entry count as typed again" shows that some of this is meant, but
README.md doesn't give that rule.

**2. The printed report cuts off the ends of its remarks.** For 20 February 2027, log
`SS Ard 15:10 <F`, `SS Ard 15:35 <F` and `SS Ard 15:45 B5V5C`, and print with the usual margins.

- Right: the first line ends `not seen; looks differ by 2.25; daytime`, as on the screen. README.md
  offers printing as a way to send the report, and says that what shows is exactly what's sent.
- The page: it ends `; day` on A4, and inside that word on Letter, and a scroll bar is printed.
- With one-inch side margins on A4, a figure is cut too. `SS Ard 23:30 <F`, `SS Ard 23:55 <F` and
  `SS Ard 00:05 B5V5C` print `not seen; looks dif` and `looks differ by 2.2`, where both gaps are 2.25.

### For the owner to decide

Each of these was seen, and may be what you want.

1. **Before 17:00, "New night" is yesterday's.** In Stockholm at 16:50 on 9 January 2027, when it's
   dark, `SS Ard 16:30 B5V5C` and `R Luc 16:35 D1V1E` go out dated 8 January, with no check or
   reminder. The heading does show the date.
2. **A chosen clock isn't carried to the next night.** On a device in Paris, choose UTC, log a night,
   and press "New night". It's back on UTC+1, so a 22:00 from a notebook kept in UT goes out as 21:00.
3. **One observer's name is on every night.** Log two nights as Ada, and change the name to Ben in
   the second. The first's report now says Ben, though one night should never change another's report.
4. **Logs that aren't joined aren't compared.** `SS Ard 22:00 B5V5C` in one and `SS Ard 22:05 E5V5F`
   in another, for one evening, stay sure after "Keep both". Their month is `12.2` with no `:`, though
   they're 1.95 apart.
5. **The hour that repeats can't be typed as the clock showed it.** In London on 30–31 October 2027,
   a look at 01:50 and a later one at 01:10 are reported in the wrong order. The page warns that the
   clocks change, but the report has no note of it.
6. **"Undo brings it back" doesn't always hold for a deleted night.** It's gone for good once another
   tab presses "New night", or after 200 more steps, a limit that README.md doesn't give. On a full
   disk, the deletion is saved but its Undo isn't. The page says that it couldn't save, and a reload
   then loses the night.
7. **A refused count of steps brings a stray warning.** Type `2.5` as the steps, and press "New night"
   or "Eyepiece". A notice says "This page has changed, and your text may not have been saved."
