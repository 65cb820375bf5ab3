# Notes

## Rules that must always hold
1. A passing rack, and every point of its shifted fallout circle, is outside every crowd area and building, and at least the separation from those and from every spectator line. That holds in calm air, and in each of the plan's winds at every speed up to the one given.
2. Adding a wind never makes a failing rack pass, and a rack's wind limit is never higher than it can really stand.
3. No rack is accepted with an aim angle beyond its caliber's maximum.
4. A rack that has passed, whether as planned, tilted or corrected, is never shown for editing and is never changed.
5. A final layout is printed only when it has a rack, and every rack in it passes.
6. No rack that's written in the plan is lost or renamed, none is added, and no correction changes the site.
7. A plan is refused for an outline exactly when that outline has fewer than three corners, or crosses, touches or doubles back on itself. README.md says how corners are counted.
8. Racks are tilted only with `--tilt`, only before the editor first opens, and only if every spectator line has a crowd area of its name. Tilting changes nothing about a rack but its angle, and no whole angle that's nearer to the planned one would have let it pass.
9. Once a saved draft has been accepted, one SIGINT, SIGTERM or SIGHUP never ends the run without showing its corrections.
10. Every ignored line of a saved draft is quoted back.

## Other rules

### The plan and the layout
- Numbers have at most two decimal places, and coordinates and the separation are at most 10,000,000 ft in size, which keeps the geometry exact. Any other number is refused, and never rounded.
- A line ends at LF, CR LF or a lone CR. A comment can't have a vertical tab, a form feed, U+0085, U+2028 or U+2029, since some editors show what follows as a line of its own.
- The name of a spectator line, a crowd area or a building can't have a comma, so that a forgotten name is noticed.
- The final layout has the separation, then the winds, then the spectator lines, crowd areas and buildings, then the racks, in the plan's order. The plan's comments aren't copied.

### Measuring
- Distances are rounded down to 0.01 ft, and a circle's center to the nearest 0.01 ft. A wind from `any`, from a multiple of 90 degrees or of speed 0 needs no rounding, and costs nothing extra.
- A wind that only carries the fallout farther from something changes no figure for it, and is never blamed. Where that turns on a few millionths of a foot, and the arithmetic can't settle it, the figure is 0.01 ft lower.
- A circle that's centered inside a building or a crowd area in calm air is also short by the distance to the nearest edge. That's rounded down too, so such a shortfall can be up to 0.01 ft low. One that a wind carries there is at a distance of 0, however far in it goes.
- A rack's clearance from each thing is the worst among calm and the winds, and a tie goes to calm, and then to the earlier wind. A tie for `nearest` goes to the earliest in the plan, and `worst wind` is the one for that thing, even if a later thing is as near in calm air.

### Editing
- A correction may change a failing rack's position, caliber, bearing and angle. Deleting its line leaves it as it was. To add or drop a rack, edit the plan.
- A draft's line is ignored if it can't be read, changes the site, such as by giving a crowd area or a wind, or names a rack that isn't failing. So are two lines for one rack. The other lines still count. The ignored ones are quoted in the draft's order, each with its reason, on standard error and in the next draft's comments.
- A draft that changes no rack is reopened if one of its lines was ignored, unless it's the same text that was saved the time before.
- If the editor exits with an error, that draft isn't used. Anything that it saved is kept, and the message says where.
- The editor takes its keys from the terminal and prints there, so it leaves the tool's standard input unread and its output stays out of the layout. With no terminal, it shares that input and prints to standard error.

### Signals
- A signal doesn't interrupt the first check or the tilting. If they're still going 5 s later, which takes a huge plan, the run ends with no list of racks.
- After that, a signal cuts short the report and the checking of corrections, and any that weren't checked are listed as such. The run then waits as long as it takes for standard error to be read, though a second Ctrl-C ends it at once.
- Corrections aren't saved to a file, so they're lost if the terminal has closed, or to SIGKILL, a power cut or a second Ctrl-C before they're shown.
