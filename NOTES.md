# Notes

## Open questions
SPEC.md leaves these open. Each has the answer that was chosen.
- **When does an answer dominate?** When more than half of the usable versions have it, and there
  are at least two versions.
- **What does a condition cost?** Conditions overlap, so the report gives two figures: how many
  combinations break it, and how many versions would come back if it alone were dropped. The first
  decides which one is named as throwing away the most.
- **Does a division by zero in a mistake or a condition reject the version too?** Yes. "A formula"
  is read as any formula, even one on the side of an `or` that isn't needed.
- **May two batches share a version?** Yes. Nothing is saved between runs, so only the versions
  within one batch are sure to differ.

## Rules that must always hold
1. A student who makes a listed mistake never gets the right answer.
2. No version divides by zero or breaks one of my conditions.
3. The count is exact, and is the same as if every combination had been tried.
4. Each number from 1 to the count names exactly one version, and each version has one number.
5. A batch never repeats a version. It's refused if too few exist, and only then.
6. Arithmetic is exact. Nothing is rounded unless I ask, however large the numbers get.
