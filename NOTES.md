# Notes

## Rules that must always hold
1. No change gets past me: every pixel that differs beyond the tolerance is inside a cloud, even at the sheet's edge or where only one sheet reaches.
2. Scanner noise doesn't waste my time: ink within the tolerance of the other sheet's ink never gets a cloud, and isn't in the totals.
3. No two clouds overlap. Those that would are one cloud, with one number.
4. A cloud's outline or number never hides ink of either sheet.
5. If I swap the sheets, and each pin's halves, I get the opposite move, and the same clouds and shaded areas. Every added and removed count swaps exactly, on the "Ignored" line and with `--fit` too.
6. The list that I read is whole and belongs to one run: every cloud and listed area has its close-up, and none is left from an earlier run.
7. A run never replaces or removes a file that I've made or changed.
8. Every differing pixel is counted exactly once: by a cloud, a listed area or the "Ignored" line. One that's in or next to a shaded square is never left to that line.
9. Redrawing a sheet loses no ink, not even a lone speck. A redrawn pixel is ink just if its center maps back into ink, or an ink pixel's center maps into it. The other rules then hold for the redrawn sheet and the kept one.
10. Pins are met exactly, and the options that the list prints give the same report again.
11. `--fit` never makes the match worse: its pins are only used if they leave fewer differing pixels.
12. A run reads only the two sheets and the report's folder.
13. `--boxes` changes only the clouds, and not the lining up, the totals, the "Ignored" line or the shaded areas. Each outline is then one closed rectangle of arcs, around the box that the list gives. Boxes that would overlap or touch, even at a corner, are merged until none do. Those that are an arc's width apart stay apart, and none is larger than that takes.

## Other rules

### Comparing
- Matching ink is any ink on the other sheet, so a hairline that moved by no more than the tolerance is ignored.
- The tolerance is a straight-line distance, and ink at exactly that distance is within it.
- Sheets may differ in size. Whatever a sheet doesn't reach is blank paper, so the other's ink there is a change.
- Of the offsets that are tried and match equally well, the shortest move wins.
- A pin's number is digits, and then perhaps a point and one more digit. So `.5`, `5.`, `+5` and `1.50` are malformed.
- Any pin has a sheet redrawn, even one that moves it by whole pixels or not at all. `--max-shift` then only matters to `--fit`.

### Clouds and the list
- No change is too small for a cloud. A lone speck of dust gets one, and thick dust merges into one cloud over the sheet.
- A cloud stays at least one arc's width from its changes. Changes less than three arcs apart always share a cloud.
- A cloud absorbs a pocket that it surrounds, and any cloud in it, if the pocket is at most 400 square arcs. Unless the cloud is a box, a larger pocket stays open, with a scalloped edge of its own, and the clouds in it keep their numbers.
- Clouds are numbered by the top edges of their finished shapes, and then from left to right.
- If two shaded areas have the same top and left edges, the one whose top row starts further left comes first.
- A shaded area's close-up shows just its box.
- The list's positions and sizes are in the overlay's pixels, and leave out the bulge of the arcs. The overlay has a margin of three arcs around both sheets.
- No count on the list or the page has a separator, as in "1024 clouds".
- If over a tenth of the two sheets' ink changed, the list suggests `--fit`, `--pin` or a larger `--max-shift`. A redrawn sheet's ink is counted as it was redrawn.

### Files
- A PBM file with a second page, or anything else after its last pixel apart from whitespace (or comments, in P1), is refused.
- A sheet may be a link, even one that leads out of the report's folder. A link or a folder with a report's name is never a run's, so it's refused.
- A run is refused if its report would replace one of its sheets.
- Two runs into one folder take turns.
- A run that fails or is stopped before it starts saving leaves the earlier report as it was. One that's cut short while saving leaves no list, and may leave some of the pictures, which the next run into that folder removes.
- If I take one of the new report's names while a run is saving, my file stays, and the run exits with 2 and leaves no list.
- A report's file that I only touch, or edit back to the same bytes, is still the report's. One that the run can't read is named, and nothing is changed.
