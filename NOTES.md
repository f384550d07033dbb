# Notes

## Open questions
- SPEC.md doesn't say what wax and soap do. Here wax is slick and takes no trail, and soap clings
  and takes a thick one, so that one helps a drop and the other hinders it.
- It speaks of betting, but of no opponent. Here your sister backs a rival drop, and there's a score.

## Rules that must always hold
1. A drop moves only when gravity and wind overcome the grip of the glass beneath it.
2. When drops merge, their whole-number volumes add up exactly.
3. A trail comes out of the drop that made it, so no water appears or vanishes unaccounted for.
4. My favorite stays marked through every merger, and no other drop takes its mark.
5. A finisher's tree has every drop that it absorbed, and its numbers add up.
