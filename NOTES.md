# Notes

## Open questions about the spec
- **Undecodable bytes after `</tmx>`.** The ticket has such a file counted as one that ends before
  them, and also has reading stop there. More could follow the bytes, so `check` says `2 units before
  reading stopped`, as after any stop. The alternative is `2 units in all`.
- **An escape in a marker that's too wide.** The ticket keeps a spelled-out character whole if it fits,
  and changes no other wrapping. A marker that's wider than its column is split wherever the line is
  full, which may be inside a `⟦\t⟧` in its code. The alternative is to split it before the escape.

## Rules that must always hold
1. Markers that correspond have the same label in both languages, in whatever order they come, and
   markers that don't correspond never look as if they did.
2. Every opener or closer without its partner is reported, with its line and column. Pairs that only
   overlap are never reported.
3. Passages that are printed side by side come from the same unit. A missing language shifts nothing.
4. My text comes through with every space and character, and can't be mistaken for a marker.
5. A file that's broken, or that has parts which were left out as unsupported, never passes as fine.
6. Nothing in a file can send commands to my terminal, and my file is never changed.
7. `--find`, `--in` and `--only` only leave units out. A kept unit prints exactly as it does without
   them, with its own number, in file order. They hide no problem, and never change the exit code.
8. Every unit is in exactly one state, and swapping LEFT and RIGHT never changes it.
9. Adding, moving or removing markers never changes whether a phrase is found.
10. With `--codes`, each code is printed in the marker that it came from, on its own side. Without it,
    no code is printed.
11. `--codes` never changes which units are printed, standard error or the exit code. Codes aren't
    searched, and play no part in labels or states.
12. `--tsv` gives the same rows and fields whether I split it at tabs or use a reader that honors
    quotes, and my text can be read back whole.
13. Undecodable bytes never hide a unit that ends before them, and such a file never passes as fine.

## Other rules that a user would notice
- Language tags ignore case and are printed in lower case. Otherwise they match exactly, so `en`
  doesn't choose `en-US`. If no unit has a chosen language, the message lists those that there are.
- A memory with no units passes, whichever languages are chosen.
- Without `--find` or `--only`, every unit is printed, even one that has neither language. Every
  language is always checked.
- Of two variants of one language in a unit, the first is the passage, and the second gets a warning.
- The nesting of elements is checked, and so are the attributes that passages depend on, and a
  DOCTYPE's own form. Gaps in the header's attributes are only warnings.
- Equal `i` values don't link markers across languages.
- `i` and `x` are compared as numbers, so `07` is `7`. One that isn't a number gets a warning and is
  compared as text, and such an `x` is percent-encoded in its label. A blank one counts as missing.
- An `ept` closes the latest `bpt` with its `i`, unless that's closed already. Using an `i` for two
  `bpt`s in a segment is an error, and using an `x` twice is a warning. Those two markers share a label.
- A marker with `x="missing"` gets a warning, and prints as `⟦missing⟧` inside its passage.
- An `x` that only one language has isn't a problem, since a translation may drop formatting. It only
  gets a warning under `--only mismatched`.
- Markers aren't paired in a part that's skipped, such as a second `seg` or a `sub`, or in a segment
  that broken XML cuts short. That part's own problem is reported instead.
- An unknown element is an error. In a segment its text is kept, and elsewhere it's skipped whole.
  Unknown attributes are ignored.
- An entity or a character reference that can't be resolved stays in the text as it was written.
  It's an error, unless it's an entity that the file's DOCTYPE could define, which is unsupported.
- Characters that XML forbids get one error for each unbroken run of them, and none past the place
  where reading stopped.
- A file with undecodable bytes gets the problems of one that ends just before them. The error about
  the bytes replaces a stop that more text could have avoided, as in `</se` or an unclosed comment. A
  stop that it couldn't, as in `</x` for `</seg>`, is reported instead of them.
- The old `lang` attribute stands in for `xml:lang`, with a warning.
- If the declaration says UTF-16 and the bytes are UTF-8, or the reverse, the bytes decide, with a
  warning. So they do if it says ASCII and they aren't.
- CR LF and CR in the file become LF, as XML requires. `&#13;` stays a CR.
- Without `--width`, lines are as wide as the terminal, or 100 columns if there's none or it has
  fewer than 20. A marker that's wider than its column is split, as `⟦missing⟧` is at 20, and the rest
  of it wraps as text does. One that fits is kept whole, even if its code has a space or a line break.
- A marker or a spelled-out character that fits stays whole, and `⟦\n⟧` in the text ends its line,
  whatever is beside it. A sign with no room after a marker begins the next line, unless the line ends
  earlier, at a space or a wide character.
- A `tuid` or a language tag is never split, so its heading or title may be wider than the line.
- `--find` searches the text of the two passages, or of the one that `--in` names, without markers.
  It ignores case by full folding, counts accents, and takes any run of white space for any other.
- An accent counts even if it has no composed form, as in a stressed Russian `а́`, so a phrase is never
  found just before a combining mark that Unicode calls a diacritic. A vowel sign or a virama isn't
  taken for one, so `कर` finds `करें` and `कर्म`.
- Apostrophes are evened out after case, so `'n` finds `ŉ`, which folds to `ʼn`.
- The argument after `--find` is the phrase, even if it starts with a dash.
- `--width`, `--tsv` and `--codes` may be repeated, and the last width counts.
- White space is what Unicode calls White_Space, in a phrase and in a passage. A zero-width space
  isn't. Case is folded alike in every language, so Turkish `İ` is an `i` with an accent.
- A unit is `untranslated` if a passage is missing or has no marker and only white space. Otherwise
  it's `mismatched` if a marker is left over on either side, and `matched` if none is.
- Markers are matched off one to one, in the order of the text, by form and `x`. An opener or closer
  without its partner is left over, and takes no marker from the other side. An `it` without a valid
  `pos` is matched as the standalone that it's printed as.
- Under `--only mismatched`, each marker or pair that's left over in a printed unit gets a warning,
  unless it lacks its partner. The warning comes after any other problem at the same place.
- With `--find` or `--only`, the count is the last line of standard error, in plain digits. After a
  stop it says that it covers only what was read. There's none if input or output fails.
- A code is the text directly inside its `bpt`, `ept`, `ph`, `ut` or `it`. What stands before and after
  a `sub` is joined. Any other element in a code is an error, and is left out whole in the same way.
- A code that's only white space isn't empty, so `--codes` prints it.
