# Notes

## Open questions about the spec
- **Which criteria?** The spec names none. A new assessment starts with a simplified set after the
  IUCN Red List's A2, B1, B2, C1 and D. It has one decline figure, no count of locations, and Near
  Threatened thresholds of our own, so it doesn't give an official Red List category.
- **Do the sightings show the whole range?** We assume not. They give the low and the best figure,
  and the high one is unknown until the assessor marks the survey as complete.
- **What is the best category when blanks leave it open?** If no criterion is met, but one could be
  once a blank best estimate is filled in, it's Data Deficient and not Least Concern.

## Rules that must always hold
1. A blank is unknown, never zero. It neither meets a criterion nor rules one out.
2. The most severe category that any criterion supports wins.
3. The plausible span holds every category that my figures allow, and the best category too.
4. Narrowing an estimate never widens the plausible span.
5. Repeated sightings in one grid square count as one square.
6. My saved assessment cites the criteria met, and lists every unknown that could change the
   category.
7. I get back what I saved, and nobody else's file or changes are overwritten.
