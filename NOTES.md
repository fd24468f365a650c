# Notes

## Open questions
- **What does a page marker look like?** SPEC.md doesn't say. We take `[12a]`, `[12b.3]`, `[12]` and `@012A`.
- **Which brackets do editors use?** We take square ones only, since Extended Wylie uses round and angle brackets for Tibetan punctuation.
- **Which Wylie do the typists write?** We take Extended Wylie (EWTS), which includes the plain kind.

## Rules that must always hold
1. Every accepted syllable converts to Latin letters and back to the same code points, whatever the tables say.
2. No spelling is ever corrected. The letters that were typed are the letters that come out, in the same order.
3. A spelling that the tables don't permit is flagged, and one that they permit isn't.
4. Page markers and editors' notes come out unchanged, between the same syllables.
5. Nothing that can't be converted is dropped. It stays in the text, with a note.
6. A note points at the very syllable that it's about.
