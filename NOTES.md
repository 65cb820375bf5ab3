# Notes

## Open questions
None.

## Rules that must always hold
1. A rack passes only if its shifted fallout circle stays at least the required separation from every spectator line, crowd area and building. No passing rack, and no point of its circle, is inside a crowd area or a building, or nearer than the separation to one or to a spectator line.
2. No rack is accepted with an aim angle beyond its caliber's maximum.
3. A rack that has passed is never shown for editing, and is never changed.
4. A final layout is printed only when it has a rack, and every rack in it passes.
5. No rack that's written in the plan is lost or renamed, none is added, and no correction changes the site.
6. A plan is refused for an outline exactly when that outline has fewer than three corners, or crosses, touches or doubles back on itself. README.md says how corners are counted.
7. In each of the plan's winds, at every speed from calm up to the one given, a passing rack's fallout stays the separation from every spectator line, crowd area and building, and outside those areas.
8. Adding a wind never makes a failing rack pass.
9. A rack's wind limit is never higher than it can really stand.
10. Tilting changes nothing about a rack but its angle.
11. No whole angle that's nearer to the planned one would have let a tilted rack pass.
12. Racks are tilted only with `--tilt`, and only before the editor first opens. What the designer types is never tilted.
13. No rack is tilted on a plan that has a spectator line with no crowd area of its name.
14. Once a saved draft has been accepted, one SIGINT, SIGTERM or SIGHUP never ends the run without showing its corrections.
15. Every ignored line of a saved draft is quoted back.

## Other rules
- Numbers have at most two decimal places, and coordinates and the separation are at most 10,000,000 ft in size, which keeps the geometry exact. Any other number is refused, and never rounded.
- A clearance of exactly the separation passes, and so does exactly the maximum angle.
- Rounding never helps a rack to pass. Distances are rounded down to 0.01 ft, and a circle whose center has to be rounded grows by 0.01 ft.
- In a wind, rounding costs a rack at most 0.05 ft. A wind from `any`, from a multiple of 90 degrees or of speed 0 needs no rounding, and costs nothing extra.
- A wind that only carries the fallout farther from something changes no figure for it, and is never blamed. Where that turns on a few millionths of a foot, and the arithmetic can't settle it, the figure is 0.01 ft lower, since rounding must never help a rack.
- A circle that's centered inside a building or a crowd area in calm air is also short by the distance to the nearest side. That's rounded down too, so such a shortfall can be up to 0.01 ft low. One that a wind carries there is at a distance of 0, however far in it goes.
- A rack's clearance from each thing is the worst among calm and the winds, each rounded down to 0.01 ft. Ties go to calm, and then to the earlier wind.
- A tie for `nearest` goes to the earliest in the plan, and `worst wind` is the one for that thing, even if a later thing is as near in calm air.
- Tilting only tries angles up to the caliber's maximum, by rule 2. A rack whose fallout would only clear at a steeper one stays as planned. A rack that fails just for being too steep is tilted like any other.
- A tilted rack has passed, so by rule 3 it can't be changed in the editor.
- A signal doesn't interrupt the first check or the tilting. If they're still going 5 s later, which takes a huge plan, the run ends with no list of racks.
- After that, a signalled run waits as long as it takes for standard error to be read, by rule 14. A second Ctrl-C ends it at once.
- A correction may change a failing rack's position, caliber, bearing and angle. Deleting its line leaves it as it was. To add or drop a rack, edit the plan.
- A draft's line is ignored if it can't be read, changes the site, such as by giving a crowd area or a wind, or names a rack that isn't failing. So are two lines for one rack. The other lines still count. The ignored ones are quoted in the draft's order, each with its reason, on standard error and in the next draft's comments.
- A draft that changes no rack is reopened if one of its lines was ignored, unless it's the same text that was saved the time before.
- Corrections aren't saved to a file, so they're lost if the terminal has closed, or to SIGKILL, a power cut or a second Ctrl-C before they're shown.
- If the editor exits with an error, that draft isn't used. Anything that it saved is kept, and the message says where.
- What the editor prints goes to the terminal, or to standard error if there's none, and never into the layout.
- The editor takes its keys from the terminal, and leaves the tool's standard input unread. With no terminal, it shares that input.
- The final layout has the separation, then the winds, then the spectator lines, crowd areas and buildings, then the racks, in the plan's order. The plan's comments aren't copied.
- A line ends at LF, CR LF or a lone CR. A comment can't have a vertical tab, a form feed, U+0085, U+2028 or U+2029, since some editors show what follows as a line of its own.
- The name of a spectator line, a crowd area or a building can't have a comma, so that a forgotten name is noticed.
