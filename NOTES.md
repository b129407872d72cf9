# Notes

## Open questions
- **What is "matching ink"?** It's taken to be ink on the other sheet, so a hairline that moved by no more than the tolerance is ignored. If it meant only ink that both sheets have at the same pixel, that hairline would get a cloud.
- **Should aligning also turn or scale a sheet?** It only slides one, by whole pixels. A skewed scan gets more clouds than it deserves, and has to be straightened first.
- **Which file formats?** The spec names none. Sheets are read as PBM, and pictures are written as PNG.

## Rules that must always hold
1. No change gets past me: every pixel that differs beyond the tolerance is inside a cloud, even at the sheet's edge or where only one sheet reaches.
2. Scanner noise doesn't waste my time: ink within the tolerance of the other sheet's ink is never counted as a change.
3. No two clouds overlap. Those that would are one cloud, with one number.
4. A cloud's outline or number never hides ink of either sheet.
5. If I swap the sheets, the added and removed counts swap exactly.
6. The list that I read is whole and belongs to one run: every cloud has its close-up, and none is left from an earlier run.

## Other rules
