# Where the Instrument Stood

`stood` turns a surveyor's field book of angles and distances into coordinates. It takes over from an older C module, which silently remembers the last station, direction and heights, and so can compute a boundary point from values that were left over from earlier work.

`stood` keeps that module's trigonometry, but ties each observation to its own setup and carries corrections through later setups. Its main job is to replay a book through both, and list the points that move, with the distance and the cause.

## A first book

Build the program with this command, which needs Stet and a C compiler. To use it on another machine, copy the whole of out/.

    stet release -o out/stood

This book is [examples/hedge.book](examples/hedge.book). The crew sets up on monument 1, sights monument 2, and shoots a fence post and a nail. Then they stand on the nail and shoot a corner.

    control 1 1000 1000 100 "monument"
    control 2 1100 1000 100 "monument"
    setup A on 1 height 1.5 target 1.5
    backsight 2 0-00-00
    shot 10 45-00-00 90-00-00 20 target 2.3 "fence post"  # rod raised over a hedge
    shot 11 90-00-00 90-00-00 50 "nail"
    setup B on 11 height 1.5 target 1.5
    backsight 1 0-00-00
    shot 20 90-00-00 90-00-00 30 "corner"

The `compare` command lists the points that the old module put somewhere else:

    $ out/stood compare examples/hedge.book
    point 11 "nail" moves 0.800 (north +0.000, east +0.000, up +0.800)
      leftover target height: setup A used the one from line 5
    point 20 "corner" moves 0.800 (north +0.000, east +0.000, up +0.800)
      leftover target height: setup A used the one from line 5, carried through point 11

    Points that differ from the old module's: 2 of 5

The rod was raised to 2.3 for the fence post alone, but the old module kept that height. So it put the nail 0.800 too low, and the corner with it.

The `points` command prints the right coordinates as CSV:

    $ out/stood points examples/hedge.book
    point,north,east,elevation,description
    1,1000.000,1000.000,100.000,monument
    2,1100.000,1000.000,100.000,monument
    10,1014.142,1014.142,99.200,fence post
    11,1000.000,1050.000,100.000,nail
    20,1030.000,1050.000,100.000,corner

## The field book

A book is a UTF-8 text file with these kinds of line. What's in brackets may be left out.

    control POINT NORTH EAST ELEVATION ["description"]
    setup NAME on POINT [height H] [target H]
    backsight POINT CIRCLE
    azimuth AZIMUTH CIRCLE
    shot POINT CIRCLE ZENITH SLOPE_DISTANCE [target H] ["description"]
    struck shot POINT CIRCLE ZENITH SLOPE_DISTANCE [target H] ["description"]
    tolerance PLAN ELEVATION [ppm N]
    check POINT CIRCLE ZENITH SLOPE_DISTANCE [target H] ["description"]
    correct NAME [on POINT] [height H] [target H] [backsight POINT CIRCLE | azimuth AZIMUTH CIRCLE]

Points are whole numbers, lengths are in any one unit, and angles are written `71-12-40.5`. `CIRCLE` is the clockwise horizontal reading, and azimuths are from north. `#` begins a comment.

Each setup has one `backsight` or `azimuth` line, which gives its reference direction. That line, the shots and the checks belong to the latest setup. `height` is the instrument's, and a shot's own `target` is for that shot alone. `correct` changes any setup that has begun, for all of its shots and checks.

The two programs treat these lines differently:

| In the book | The old module | `stood` |
|-|-|-|
| A shot before the setup's direction | uses the last direction | refuses it |
| An unknown station or backsight | uses the last one | *holds* the shots, with no coordinates, until the setup is corrected |
| A setup with no `height` or `target` | uses the last one | says that it's *missing*, and gives no elevation until it's corrected |
| A shot with its own `target` | keeps that for later shots | goes back to the setup's |
| A point number that's used again | overwrites the point | refuses the line, and says how far it misses |
| A station or backsight whose number was used again | uses the last point with that number | uses the first, and calls the setup *doubtful* |
| A `struck` shot | stores it like any other, and keeps its `target` | makes no point, and says that it's *struck* |
| A check on a known point | skips it | says how far it misses, and if that's too far, which setups are *suspect* |
| A correction | can't go back | recomputes the points that depend on the setup |

### Striking out a bad shot

If the crew fluffed a shot, put `struck` before its line, and don't delete it. Only a shot can be struck. It makes no point and is never refused, and a free number stays free for the shot that's taken again. Both commands give it a notice:

    line 5: struck: the shot to point 10 from setup A

If its number was already taken, it's still a reuse, since striking it doesn't say which mark the crew meant afterward. A later setup that stands or sights on that number is [doubtful](#settling-a-doubtful-setup).

The coordinates are the same as if the line were deleted, but `compare` still shows what the old module did with it. Here the shot wasn't taken again:

    point 10 "nail" is struck; the old module put it at north 1000.000, east 1048.000
      struck shot: the old module stored line 5 as point 10

That cause is also given where the struck shot overwrote a good point, and is carried through later setups.

### Checking a traverse

To measure to a backsight or close on a known point, book a `check` in place of a `shot`. It's observed the same way, but makes no point and reuses no number. It's held to the last `tolerance` line before it: `PLAN` plus `N` millionths of its route on the plan, and `ELEVATION` up or down. `N` is 0 if it's left out.

    line 12: checked: point 1 from setup C misses by 0.020 on the plan (north +0.000, east -0.020, up +0.000) over 120.020, 1:6001

The miss is from the point to where the check puts it, after all corrections. "Over" is the plan length of its *route*, which is the check's own leg and the legs that join its station to its point, or each of them to control. A check that misses by too much says `failed:` and what was allowed, and these come with it:

    line 7: suspect: setup B places point 11, but is on the route of the failed check on line 12
    line 13: suspect: setup D places point 30, but its station, point 11, is suspect

A route follows stations only, so a wrong backsight point can fail a check and get no notice itself. Look for the mistake in the setups that are "on the route", in the backsights that they used, and in the check itself. Then `correct` the setup or mend the line. The notices go when the failed check passes, and another check that passes doesn't clear them.

### Settling a doubtful setup

    line 7: doubtful: setup B places points 20-21, but its station, point 10, was reused on line 6
    line 11: doubtful: setup C places point 30, but its station, point 20, is doubtful

The book can't say which mark the crew meant, so these points may be far from where they really are. Find out, and then do one of these:

- If they meant the first mark, confirm it with `correct`: `correct B on 10` for a station, or `correct B backsight POINT CIRCLE` for a backsight. A notice names only one, so the other may come up next. The reusing line is still refused, unless it's struck.
- If they meant the new mark, give it its own number in the book, both on the line that reused the number and wherever a setup means it.

Start with the setup whose point "was reused". That also settles those like C, which only rest on its points. Confirming their own stations doesn't, and nor does correcting a height or booking a check that passes.

## Reading the report

`compare` lists a point if it moves by 0.0005 or more, or now has no position or no elevation. A move is from the old module's position to the new one, and its causes are indented below it. For a longer example, see [a day on which everything went wrong](examples/lot-14.book) and [its report](examples/lot-14.report).

### Notices and exit codes

Both commands give a notice for each refusal, correction, check and struck shot, and for each setup that's held, doubtful, suspect or missing a height. `compare` prints these at the top of its report, and `points` prints them on standard error.

| Exit code | Meaning |
|-|-|
| 0 | All is well. |
| 1 | Something is refused, held or doubtful, a check fails, or `compare` lists a point. |
| 2 | The book or the command line can't be read. |
| 3 | The report, the CSV or a notice couldn't be written. |
| 141 | The output went to a pipe that was closed. |

The notice of a missing height doesn't change the code, since some jobs need no elevations, and nor does that of a struck shot.

### Following a cause back

A cause that's "carried through" a point is only the nearest fault of its kind, and may not be the largest. Look that point up in the report, and keep following "carried through" back, to find earlier faults of the same kind.

If the old module overwrote the point after a setup used it, the cause names the line that had stored it, and that line has an entry with the causes that the point had then:

    point 20 moves 0.810 (north +0.000, east +0.000, up +0.810)
      leftover target height: setup B used the one from line 9, carried through point 11 of line 10
    overwritten: point 11 of line 10
      leftover target height: setup B used the one from line 9
      leftover target height: setup A used the one from line 5, carried through point 10

These entries follow the listed points, in the order of their lines, and aren't counted. There's one for each line that a cause names in this way, and no others.

### Rounding

A difference that's only rounding isn't a cause. The limit is 0.00000001 of a unit or a degree, plus another 0.00000001 of a unit for each million in the northing or the easting, whichever is larger. So it's 0.0000001 at northing 9000000. A direction is allowed the angle that this extra length makes at its backsight.

A listed point always has a cause. If a very short backsight magnifies a smaller difference into a move that has no other, every difference counts for that point.

## Limits

- A book that's cut short within its last number is accepted. If a distance of `50` is cut to `5`, the shot is placed at 5, and nothing warns you.
- A check from a setup with no height is judged on the plan alone. Its own notice says `no elevation`, but a check never causes a `missing` notice.
- A description can't hold an inch mark. `"5/8" #5 rebar"` is read as `5/8` and a comment, and `"1/2" rebar"` stops the run.
- A byte that isn't UTF-8 stops the run with no line number, even if it's in a comment.
- A correction that names a reused number means the first mark, and raises no doubt, even if it only mends a typing slip.
- Correcting every setup of a traverse of thousands is slow, since each correction recomputes all the setups that depend on it.
- A cause can be carried through a point that's off by too little to show it. For example, a backsight that's out by 0.0004 can move a far point by much more. The backsight then has no entry in the report, or has one without that cause.

## What's proved

Stet's compiler proves the rules below for every book. The proofs start from a book's lines once they've been read, and don't rule out a crash. They share three gaps, which are only tested:

- **The arithmetic.** It's proved that the C code is given the right values, but not that it uses them correctly. Nor is working out the distance between two positions proved.
- **The notices.** "Gets a notice" means that there's at least one for that line of the book. It isn't proved what a notice says, which points it names, that none is repeated, or that a setup with several troubles gets one for each.
- **The printing** of the notices, the report and the CSV.

Points and setups:

- Each line is applied once, in order. It changes only its own point or setup, apart from what a correction recomputes.
- No line but a correction moves or replaces an established point.
- A shot that isn't struck is refused exactly when its setup has no reference direction or its number is taken. A control point is refused exactly when its number is taken.
- A refused line changes nothing, and gets a notice.
- A struck shot changes no point or setup, takes no number, is never refused, and gets a notice.
- A new setup starts with no direction, and with only the heights on its own line. It then gets just the direction and circle reading that were booked for it.
- A station or a backsight is the point that had its number when it was named, in the setup or in a correction. If there was none, nothing stands in for it.
- After every line, each shot's position comes from its own observation, its setup's own heights and direction, and where the station and backsight now are. A shot is held only if one of those two has no position, or the C code finds no direction.

Corrections:

- A correction sets the values that it gives, and no others. It recomputes exactly the points that depend on that setup, through stations and backsights, and no other point moves.
- A correction is refused exactly when it names a point that's unknown, or was shot from that setup or a later one.

Checks:

- A check changes no point or setup. It's refused exactly when its setup has no reference direction or its point isn't known at that line. Any other check is judged after all corrections, and gets a notice.
- A check is held exactly when either end has no position. Otherwise it passes exactly when its miss is within its tolerance, with both rounded to thousandths. If either end has no elevation, only the plan is judged. Choosing its `tolerance` line and adding up its route's length are only tested.

Warnings, for which the point's setup gets a notice:

- A shot is held exactly when it has no position, and is missing a height exactly when its own setup lacks one that it needs.
- A point with a position is doubtful exactly when its setup rests on a reused number, through any number of stations and backsights. A reuse counts only if it came before the line that named that station or backsight, and never if a correction named it. A struck shot is a reuse if its number was already taken, and not if it was free.
- A point with a position is suspect exactly when its setup observed a leg of a failed check's route, or depends on one that did, through any number of stations and backsights.

The comparison and the exit code:

- Of the old module's points, `compare` lists exactly those that now have no position, have no elevation or are 0.0005 or more away. Each move is from the point's old position to its new one. Finding the old module's points, and whether each came from a struck shot, is only tested.
- The exit code is 0 only if no line is refused and every check passes.
- If a write is reported to have failed, the exit code isn't 0 or 1.

## What's only tested

Besides those three gaps, nothing is proved about reading the book, the C code, following the old module, the causes, the entries of overwritten points or the order of the notices. Nor are the other rules for the exit code proved, such as giving 1 for a held setup or a listed point, and 0 when all is well. These are tested on books with known answers, and in the following ways:

- Generated books are compared with a slow model that has its own trigonometry. The two have to agree on the coordinates, the CSV, the refusals, the recomputed points, which lines get a notice, and the listed points and their distances. Each point's causes have to be the model's word for word, and so do the notices of struck shots, checks that aren't refused, doubtful and suspect setups and missing heights.
- With their checks and tolerances taken out, those books have to give the same coordinates, moves, causes and other notices.
- With some or all of their shots struck, they have to give the coordinates of the book with those lines deleted, and the old module's positions of the book with nothing struck. Each struck shot has to add one notice, and change no other apart from the doubts that any reuse raises.
- The model follows the same rules for causes as the program. So one mistake of each kind is also planted in a sound traverse, and has to be the only cause of every move, among decoys that move nothing and beside an unrelated job. A line that overwrites any point of a traverse has to be a cause of every move. With no mistake, the coordinates have to be the old module's exactly.
- In a generated book's report, every "carried through" has to lead to an entry with that fault, even after points are shot again. The book has to keep its causes when it's moved to large coordinates, or given a leftover that changes nothing.
- A day's work is booked correctly, and then again with numbers reused, struck or not. Each point that comes out elsewhere has to be named in a notice. The same goes for a leg that's booked too long, if it fails the closing check.
- Routes are compared with those that are found leg by leg.

The C code's answers are checked on every call for their count, and their positions for finite numbers.

## Working on the program

Before a change lands, run `stet prove --thorough` and then `stet test --thorough --scripts`.

- legacy/ has the old module, which runs in a sandbox. src/old_module.c replays a book through it, and src/trigonometry.c borrows its arithmetic.
- src/book.stet reads a book, src/survey.stet has the rules for points and setups, and src/replay.stet applies them line by line.
- src/checks.stet judges the checks along src/routes.stet's routes. src/doubts.stet, src/suspects.stet and src/warnings.stet find the setups to warn of.
- src/comparison.stet compares the survey with the old module. For that, src/tracing.stet finds the causes, src/rounding.stet says which differences count, src/moves.stet lists the moves, and src/overwritten.stet follows their causes back.
- src/notices.stet, src/report.stet and src/coordinates.stet word the output.

A module's own tests are beside it, and src/helpers.tests has what they share. The other tests belong in these places:

| Where | What it tests |
|-|-|
| src/end_to_end/ | A command's whole output, with a file for each topic |
| src/causes/ | The causes, by worked examples, planted mistakes, equivalent books and overwritten points |
| src/model/ | Agreement with the slow model, on generated books |
| src/paired_books.tests | A book against a copy with its checks or struck shots changed |
| test/ | The built program, on books of up to 100,000 setups |
