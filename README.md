# Where the Instrument Stood

`stood` takes over setup tracking from an older C survey module, which silently remembers the last station, direction and heights. It keeps that module's trigonometry, but ties each observation to its own setup and carries corrections through later setups. It replays a field book through both, and lists the points that move, with the distance and the cause.

    stet release -o out/stood                 # needs a C compiler; ship the whole of out/
    out/stood compare examples/lot-14.book    # the points that move
    out/stood points examples/lot-14.book     # the coordinates, as CSV

Here is part of [that report](examples/lot-14.report). A move is from the old position to the new.

    point 102 "NW corner" moves 0.800 (north +0.000, east +0.000, up +0.800)
      leftover target height: setup A used the one from line 8

Both commands also report each refusal, correction and held setup, which `points` does on standard error. The exit code is 0 if all is well, 1 if anything is refused or held or `compare` lists a point, 2 if the book or the command line can't be read, and 3 if output was lost.

## The field book

    control POINT NORTH EAST ELEVATION ["description"]
    setup NAME on POINT [height H] [target H]
    backsight POINT CIRCLE
    azimuth AZIMUTH CIRCLE
    shot POINT CIRCLE ZENITH SLOPE_DISTANCE [target H] ["description"]
    correct NAME [on POINT] [height H] [target H] [backsight POINT CIRCLE | azimuth AZIMUTH CIRCLE]

Points are whole numbers, lengths are in any one unit, and angles are written `71-12-40.5`. `CIRCLE` is the clockwise horizontal reading, and azimuths are from north. `#` begins a comment.

Each setup has one `backsight` or `azimuth` line, which gives its reference direction. That line and the shots belong to the latest setup. `height` is the instrument's, and a shot's own `target` is for that shot alone. `correct` changes any setup that has begun, for all of its shots.

| In the book | The old module | `stood` |
|-|-|-|
| A shot before the setup's direction | uses the last direction | refuses it |
| An unknown station or backsight | uses the last one | *holds* the shots, with no coordinates, until the setup is corrected |
| A setup with no `height` or `target` | uses the last one | gives no elevation until it's corrected |
| A shot with its own `target` | keeps that for later shots | goes back to the setup's |
| A point number that's used again | overwrites the point | refuses the line, and says how far it misses |
| A correction | can't go back | recomputes the points that depend on the setup |

## What's proved

These hold for the survey that's built from a book's lines, whatever the C code returns.

- No line but a correction moves or replaces an established point.
- A shot is refused, and changes nothing, exactly when its setup has no reference direction or its number is taken.
- A new setup starts with no direction, and with only the heights on its own line.
- After every line, each setup's shots have been reduced with that setup's own heights and direction, from where its station and backsight now are.
- A correction sets the values that it gives. The points listed as recomputed are exactly those that depend on the setup, through stations and backsights, and all other setups' shots are untouched. A refused correction changes nothing, and no setup can come to depend on itself.

## What's only tested

Reading the book, looking up a point's position, all of the C code, finding the moves and their causes, and printing. Generated books are compared with a model that has its own trigonometry, for coordinates, refusals, recomputed points, which points are listed and their distances. The model checks that each has a cause, and examples check that it's the right one. The C code's answers are checked on every call for their count and for finite numbers.

## Where things are

legacy/ has the old module, which runs in a sandbox. src/old_module.c replays a book through it, and src/trigonometry.c borrows its arithmetic. src/survey.stet has the rules, and src/tracing.stet finds the causes.
