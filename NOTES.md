# Notes

## Open questions
- **Which caliber figures should be used?** SPEC.md gives no radii, shifts or maximum angles. Those in src/calibers.stet are assumed: 70 ft of radius and 3.5 ft of shift per degree for each inch of shell, and at most 5 to 20 degrees. Someone who knows the local code has to confirm them before a real show relies on them.
- **How far must fallout stay from a building?** SPEC.md gives a rule for spectator lines only. Buildings are held to the same separation.
- **Does a spectator line have a crowd side?** SPEC.md gives it none, so only the distance to the line is measured. A rack that stands far behind a line passes.

## Rules that must always hold
1. A rack passes only if its shifted fallout circle stays at least the required separation from every spectator line and building.
2. No rack is accepted with an aim angle beyond its caliber's maximum.
3. A rack that has passed is never shown for editing, and is never changed.
4. A final layout is printed only when every rack in it passes.
5. No rack is lost, added or renamed, and no correction changes the site.
