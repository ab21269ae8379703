# Notes

## Open questions about the spec
- **Markers without `x`.** Many tools write only `i`. The spec says that `x` links markers across
  languages, so equal `i` values are not taken as a link, and such markers get different labels.
- **Two variants of one language in a unit.** The spec doesn't say which to print. The first is
  printed, and the second gets a warning.
- **Where checking ends and DTD validation begins.** The nesting of elements is checked, and so are
  the attributes that passages depend on. Gaps in the header's attributes are only warnings.
  A DOCTYPE's own form is checked. Declarations between its `[` and `]` aren't, and they could change
  what the file means, so they count as unsupported.
- **One `x` on two markers of a segment.** They share a label, with a warning, so if their pairs
  overlap you can't see which closer is whose. The alternative is an error.
- **A marker with `x="missing"`.** It gets a warning, and prints as `⟦missing⟧` inside its passage,
  so a search for that word finds it too. The alternative is to mark labels that aren't numbers.
- **Right-to-left text.** Direction marks are spelled out and none are added, so a terminal that
  reorders Arabic or Hebrew may move markers or swap the columns on the screen. The alternative is to
  isolate each cell, which would send the terminal the marks that rule 6 keeps out.
- **A long `tuid` or language tag.** It's never split, so that it can be searched for, and its
  heading or title may be wider than the line. The alternative is to wrap it.

## Rules that must always hold
1. Markers that correspond have the same label in both languages, in whatever order they come, and
   markers that don't correspond never look as if they did.
2. Every opener or closer without its partner is reported, with its line and column. Pairs that only
   overlap are never reported.
3. Passages that are printed side by side come from the same unit. A missing language shifts nothing.
4. My text comes through with every space and character, and can't be mistaken for a marker.
5. A file that's broken, or that has parts which were left out as unsupported, never passes as fine.
6. Nothing in a file can send commands to my terminal, and my file is never changed.

## Other rules that a user would notice
- Language tags ignore case and are printed in lower case. Otherwise they match exactly, so `en`
  doesn't choose `en-US`. If no unit has a chosen language, the message lists those that there are.
- A memory with no units passes, whichever languages are chosen.
- Every unit is printed, even one that has neither language, and every language is checked.
- `i` and `x` are compared as numbers, so `07` is `7`. One that isn't a number gets a warning and is
  compared as text, and such an `x` is percent-encoded in its label. A blank one counts as missing.
- An `ept` closes the latest `bpt` with its `i`, unless that's closed already. Using an `i` for two
  `bpt`s in a segment is an error, and using an `x` twice is a warning.
- An `x` that only one language has isn't a problem, since a translation may drop formatting.
- Markers aren't paired in a part that's skipped, such as a second `seg` or a `sub`, or in a segment
  that broken XML cuts short. That part's own problem is reported instead.
- An unknown element is an error. In a segment its text is kept, and elsewhere it's skipped whole.
  Unknown attributes are ignored.
- An entity or a character reference that can't be resolved stays in the text as it was written.
  It's an error, unless it's an entity that the file's DOCTYPE could define, which is unsupported.
- Characters that XML forbids get one error for each unbroken run of them, and none past the place
  where reading stopped.
- The old `lang` attribute stands in for `xml:lang`, with a warning.
- If the declaration says UTF-16 and the bytes are UTF-8, or the reverse, the bytes decide, with a
  warning. So they do if it says ASCII and they aren't.
- CR LF and CR in the file become LF, as XML requires. `&#13;` stays a CR.
- Without `--width`, lines are as wide as the terminal, or 100 columns if there's none or it has
  fewer than 20. A marker that's wider than its column is split, as `⟦missing⟧` is at 20.
