# Notes

## Open questions about the spec
- **What is "even" when letters differ in height?** Equal areas would push a full stop, which is a
  seventh of a capital's height, seven times as far away. So what's evened out is each gap's area
  divided by the height over which its letters face each other. For letters of one height, that's
  the same as evening out the areas.
- **From where is the depth measured?** From the narrowest point of the gap. Measuring from each
  letter's bounding box would treat the parallel sides of A and V as if they were open letters.
- **Does "fits the line to a signboard" mean fill it?** It's taken to. The letters keep their size,
  and the gaps grow until the line runs from margin to margin.

## Rules that must always hold
1. No two letters come closer than the minimum, in any direction, even when they aren't next to
   each other in the word.
2. Gap areas are exact.
3. Every letter is on the board, inside the margins, in the order of the wording.
4. Wording is refused only if it can't fit, and the width that I'm told it needs is the least that
   works.
5. The gaps are even: none is left narrow while it could take room from a wider one.
6. The layout is full size, and shows the letters where the table says they are.
