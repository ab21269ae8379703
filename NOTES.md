# Notes

## Open questions about the spec
- **Markers without `x`.** Many tools write only `i`. The spec says that `x` links markers across
  languages, so equal `i` values are not taken as a link, and such markers get different labels.
- **Two variants of one language in a unit.** The spec doesn't say which to print. The first is
  printed, and the second gets a warning.
- **Where checking ends and DTD validation begins.** The nesting of elements is checked, and so are
  the attributes that passages depend on. Gaps in the header's attributes are only warnings.

## Rules that must always hold
1. Markers that correspond have the same label in both languages, in whatever order they come, and
   markers that don't correspond never look as if they did.
2. Every opener or closer without its partner is reported, with its line and column. Pairs that only
   overlap are never reported.
3. Passages that are printed side by side come from the same unit. A missing language shifts nothing.
4. My text comes through with every space and character, and can't be mistaken for a marker.
5. A file that's broken, or that has parts which were left out as unsupported, never passes as fine.
6. Nothing in a file can send commands to my terminal, and my file is never changed.
