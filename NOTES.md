# Notes

## Open questions
SPEC.md is a brief, so these were decided here.
- **How is a struct or a field marked?** By the comments `//padtrim:fixed` and `//padtrim:together NAME`.
- **Does a live count include the copies inside other structs?** No. The table counts the objects that stand alone or in slices and maps, and the copies inside them are worked out from the types.
- **What does "ranking by live object counts" order by?** By the bytes that a change saves over all the live objects, and then by their number.
- **Is a struct with no live objects reordered?** Yes, if it shrinks. It ranks last.

## Rules that must always hold
1. Every size in the report is the size that Go's type checker gives the rewritten struct.
2. A struct that's marked as fixed never changes, and nor does a struct that's stored inside it.
3. A struct that wouldn't shrink is left as it is.
4. Every literal still gives each field its original value, even if a run is killed halfway through writing.
5. No field is lost or repeated, and fields that are marked to stay together end up side by side, in their old order.
6. No file changes without `--write`, or before the rewritten module has passed the type checker.
