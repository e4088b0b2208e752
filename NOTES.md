# Notes

## Open questions
- **How wide can a patch be before it's fog?** The spec doesn't say. Something broad and smooth enough has to count as fog.
- **Which format are the scans in?** The spec says only "grayscale". They're binary PGM, of 8 or 16 bits.
- **Who assigns the two limits?** The user may. Otherwise they follow from the plate's grain.

## Rules that always hold
1. Every restored pixel is within the error limit of its area.
2. A patch that stands out from the fog and fits no star always gets the finer limit.
3. A star that crosses two strips is listed once.
4. A tall scan needs hardly more memory than a short one.
5. A damaged plate is refused, and never restored as a wrong picture.
6. A run never harms its input, and one that fails leaves no half-written file.
