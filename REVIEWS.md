# Reviews

Bugs 1 to 4 below have since been fixed, and so have "A setup on a struck mark isn't warned of" and "A reset target height hides a correction".

## 2027-01-07, at 242f2ac

Two small bugs, both in the causes that `compare` gives. I saw no wrong coordinate, distance or notice, and no crash.

### Bugs

**1. A struck shot moves a point, and isn't among its causes.** The crew shoots a nail under the backsight's number by mistake, and takes it again as point 10 with the same readings.

    control 1 1000 1000 100
    control 2 1100 1000 100
    setup A on 1 height 1.5 target 1.5
    backsight 2 0-00-00
    struck shot 2 90-00-00 90-00-00 50 "nail"
    shot 10 90-00-00 90-00-00 50 "nail"
    setup B on 10 height 1.5 target 1.5
    backsight 2 0-00-00
    shot 20 90-00-00 90-00-00 30

Point 20's causes should include `struck shot: the old module stored line 5 as point 2, carried through point 2`. Without line 5 no point differs, and README.md says that this cause "is also given where the struck shot overwrote a good point, and is carried through later setups". The program gives only this:

    point 20 moves 13.785 (north +13.416, east -3.167, up +0.000)
      leftover direction: setup B used the one from line 4

That's true of the old module, but B's backsight is booked correctly, and nothing leads the reader to line 5. With 50.001 on line 6, the struck shot is named. With the word `struck` taken off line 5, `reused number` is missing in the same way.

**2. At large grid coordinates, a shot that moved nothing is blamed.** This northing is an ordinary one in UTM, south of the equator.

    control 1 9000000 500000 100
    setup A on 1 height 1.5 target 1.5
    azimuth 0-00-00 0-00-00
    shot 10 35-00-00 90-00-00 5
    struck shot 10 35-00-00 90-00-00 6
    setup B on 1 height 1.5 target 1.5
    backsight 10 0-00-00
    shot 20 90-00-00 90-00-00 30
    struck shot 20 90-00-00 90-00-00 31

Line 9 should be point 20's only cause, as it is when the northing is 1000. Lines 4 and 5 give B the same direction, and NOTES.md says that a direction which comes to the right one isn't a cause. The program blames both:

    point 20 moves 1.000 (north +0.574, east -0.819, up +0.000)
      struck shot: the old module stored line 9 as point 20
      struck shot: the old module stored line 5 as point 10, carried through point 10

It takes a short backsight. Of 360 whole-degree directions, 56 go wrong with a sight of 5, and none with one of 8, 12 or 20.

### For the owner to decide

These follow the rules as written, but could hurt. Each example comes after the first four lines of bug 1's book.

- **A setup on a struck mark isn't warned of** (the open question in NOTES.md). Shoot corner 10, strike a shot to a nail that was also numbered 10, and set up on 10. If the crew stood on the nail, the next point is out by 131.529 in my trial. `points` doesn't name it, and exits 0. So striking a line that reused a number removes the `doubtful` notice, without anyone's saying which mark was meant.
- **A book that's cut short in a number is accepted.** If the last line ends `90-00-00 5`, with no line end, where the distance was 50, the point is 45 out and both commands exit 0. Should a last line with no line end get a notice?
- **A missing height lets a check pass.** Shoot point 10 with a target height that's out by 1.000, stand on it with no `height`, and only check back to point 1. The check says `checked` and `no elevation`, there's no `missing` notice, and the wrong elevation is printed with exit code 0.
- **A wrong backsight point goes unnamed** (already settled). A shoots point 10 a degree out. B stands on point 2, backsights 10 and fails a check on 1. Only B is suspect, and point 10 is printed 0.873 out.
- **A slight fault hides a large one of its kind** (already settled). After struck shots that miss by 10.000 and then 0.001, a later point moves 10.000 and names only the second.
- **An inch mark can cut a description short.** `"5/8" #5 rebar"` is silently read as `5/8`, and `"1/2" rebar"` stops the run. A description has no way to hold a quote.
- **Thousands of corrections are slow.** A traverse with each setup corrected at the book's end takes 1 s for 1,000 setups, 7 s for 3,000 and 116 s for 10,000. That's more than I'd expect in a small firm's book.

### What I tried

- 20,000 random books with every kind of line, through the built program and a separate model that I wrote. They agreed on coordinates, listed points, distances, route lengths, each notice's line and kind, and exit codes, and every listed point had a cause. Asking which moves go away without the struck shots found bug 1. Moving 10,000 books to large coordinates found bug 2.
- By hand: struck shots with reuses, corrections and held setups; `struck` before other words and as a name; face-right readings; the largest numbers; NUL, tabs, Unicode, a byte-order mark and CR LF; an empty book and one given twice; links, pipes, the program's own CSV as a book, and full or closed outputs.
- 100,000 each of shots, struck shots, reuses and checks, in one setup or in 100,000, take under 2 s.

## 2027-01-07, second review, at 53776e5

Two more small bugs, both in the causes that `compare` gives. The code hasn't changed since the review above, so its two bugs are still open. I saw no wrong coordinate, distance or notice, and no crash.

Each example comes after these four lines.

    control 1 1000 1000 100
    control 2 1100 1000 100
    setup A on 1 height 1.5 target 1.5
    backsight 2 0-00-00

### Bugs

**3. A leftover that moved nothing is blamed, and the real cause is left out.** The crew sets up on point 10 a second time and books it as 100, which the office corrects.

    shot 9 45-00-00 90-00-00 20 target 2.3
    shot 10 90-00-00 90-00-00 50
    setup B on 10 height 1.5 target 1.5
    backsight 1 0-00-00
    setup C on 100 height 1.5 target 1.5
    backsight 1 0-00-00
    shot 20 90-00-00 90-00-00 30
    correct C on 10

Point 20's cause should be `leftover target height: setup A used the one from line 5, carried through point 10`. Without line 5's `target`, no point differs. With `on 10` on line 9, point 20 moves just as far and gets that cause. The leftover station is point 10, which is the right one, and NOTES.md says that such a station isn't a cause. The program gives only this:

    point 20 moves 0.800 (north +0.000, east +0.000, up +0.800)
      leftover station: setup C used the one from line 7

A direction goes wrong in the same way:

    shot 2 10-00-00 90-00-00 100
    setup B on 1 height 1.5 target 1.5
    backsight 2 0-00-00
    setup C on 1 height 1.5 target 1.5
    backsight 22 0-00-00
    shot 20 90-00-00 90-00-00 30
    correct C backsight 2 0-00-00

Point 20 moves 5.229 because line 5 overwrote point 2, and by the same amount if line 9 is booked correctly. Its only cause is `leftover direction: setup C used the one from line 7`.

**4. Following "carried through" comes to a dead end if that point was shot again later.** Two target heights are left over in a traverse, and then the crew ties in to point 11 from control.

    shot 9 45-00-00 90-00-00 20 target 2.3
    shot 10 90-00-00 90-00-00 50
    setup B on 10 height 1.5 target 1.5
    backsight 1 0-00-00
    shot 19 45-00-00 90-00-00 20 target 1.51
    shot 11 90-00-00 90-00-00 30
    setup C on 11 height 1.5 target 1.5
    backsight 10 0-00-00
    shot 20 90-00-00 90-00-00 30
    setup D on 1 height 1.5 target 1.5
    backsight 2 0-00-00
    shot 11 59-02-10 90-00-00 58.312

Line 5 accounts for 0.800 of point 20's move, and line 9 for 0.010. README.md says to look the point up in the report and keep following "carried through" back, so point 11 should lead to line 5, as it does without the last three lines. It leads nowhere:

    point 11 moves 0.002 (north -0.001, east -0.002, up +0.000)
      reused number: line 16 overwrote point 11
    point 20 moves 0.810 (north +0.000, east +0.000, up +0.810)
      leftover target height: setup B used the one from line 9, carried through point 11

If the later shot agrees with the point, that point isn't in the report at all. So the advice that settled "a slight fault hides a large one", above, doesn't always work.

### For the owner to decide

These follow the rules as written, but could hurt.

- **Mending a mistyped station also settles a doubt that nobody was shown.** Shoot corner 10 and then a nail as 10, book `setup B on 100`, and add `correct B on 10`. B gets no `doubtful` notice, as it would if it had been booked `on 10`. If the crew stood on the nail, B's point is about 125 out in my trial. The reuse is still refused, so the exit code is 1, but nothing links it to B.
- **A reset target height hides a correction.** One shot has `target 2.3`, the next goes back with `target 1.5`, and later comes `correct A target 1.8`. The shots after those two move 0.300, and name only a `leftover target height`. That's the value which the old module used, but it's the same as the setup's first one, and without the correction nothing moves.
- **One byte that isn't UTF-8 stops the run with no line number,** even in a comment, as with a degree sign saved in Windows-1252.

### What I tried

- 10,000 random books through a release build and a model of my own, for the wording that the first review didn't compare: each correction's points and largest move, each reuse's miss, the reasons for refusals, and held setups' points and reasons. All agreed. In 29 of them, a cause is carried through a point that isn't listed (bug 4).
- 20,000 random books in which I wrote each corrected value into its setup's own line, to see whether the moves that blame it change. I read a few of the cases that stood out, which were false alarms of that method. Bug 3 came from reading the code.
- README.md's commands on a clean clone. The program through a link, without its C modules, with no environment, eight runs at once, stopped for 70 s, and into a slow pipe.
- Descriptions with commas, tabs and formulas in the CSV, and books in UTF-16 or ending in Ctrl-Z.
- A million shots take 5 s and 820 MB. 100,000 setups take under 1 s when they're all held and then placed by one correction, or each has a failed check. So do 1,000 corrected setups of 100 shots each.
