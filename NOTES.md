# Notes

## Rules that must always hold
1. Markers that correspond have the same label in both languages, in whatever order they come, and
   markers that don't correspond never look as if they did.
2. Every opener or closer without its partner is reported, with its line and column. Pairs that only
   overlap are never reported.
3. Passages that are printed side by side come from the same unit. A missing language shifts nothing.
4. My text comes through with every space and character, and can't be mistaken for a marker. `--tsv`
   gives the same rows and fields whether I split it at tabs or use a reader that honors quotes.
5. A file that's broken, or has undecodable bytes or parts that were left out as unsupported, never
   passes as fine. Undecodable bytes never hide a unit that ends before them.
6. Nothing in a file can send commands to my terminal, and my file is never changed.
7. `--find`, `--in` and `--only` only leave units out. A kept unit prints exactly as it does without
   them, with its own number, in file order. They hide no problem, and never change the exit code.
8. Every unit is in exactly one state, and swapping LEFT and RIGHT never changes it.
9. Adding, moving or removing markers never changes whether a phrase is found.
10. `--codes` prints each code in the marker that it came from, on its own side, and never changes
    which units are printed, standard error or the exit code. Without it, no code is printed. Codes
    aren't searched, and play no part in labels or states.

## Other rules that a user would notice
### The command line
- The argument after `--find` is the phrase, even if it starts with a dash.
- `--width`, `--tsv` and `--codes` may be repeated, and the last width counts.

### Encodings and XML
- If the declaration says UTF-16 and the bytes are UTF-8, or the reverse, the bytes decide, with a
  warning. So they do if it says ASCII and they aren't.
- A file with undecodable bytes gets the problems of one that ends just before them. The error about
  the bytes replaces a stop that more text could have avoided, as in `</se` or an unclosed comment. A
  stop that it couldn't, as in `</x` for `</seg>`, is reported instead of them.
- Undecodable bytes after `</tmx>` are a stop too, so `check` says `2 units before reading stopped`.
- CR LF and CR in the file become LF, as XML requires. `&#13;` stays a CR.
- An entity or a character reference that can't be resolved stays in the text as it was written.
  It's an error, unless it's an entity that the file's DOCTYPE could define, which is unsupported.
- Characters that XML forbids get one error for each unbroken run of them, and none past the place
  where reading stopped.

### Elements and languages
- The nesting of elements is checked, and so are the attributes that passages depend on, and a
  DOCTYPE's own form. Gaps in the header's attributes are only warnings.
- An unknown element is an error. In a segment its text is kept, and elsewhere it's skipped whole.
  Unknown attributes are ignored.
- Language tags ignore case and are printed in lower case. If no unit has a chosen language, the
  message lists those that there are.
- The old `lang` attribute stands in for `xml:lang`, with a warning.
- Of two variants of one language in a unit, the first is the passage, and the second gets a warning.
- A unit that has neither of the chosen languages is printed like any other. Every language is
  checked, whichever two are chosen.
- A memory with no units passes, whichever languages are chosen.

### Markers and codes
- `i` and `x` are compared as numbers, so `07` is `7`. One that isn't a number gets a warning and is
  compared as text, and such an `x` is percent-encoded in its label. A blank one counts as missing.
- An `ept` closes the latest `bpt` with its `i`, unless that's closed already. Using an `i` for two
  `bpt`s in a segment is an error, and using an `x` twice is a warning. Those two markers share a label.
- Markers aren't paired in a part that's skipped or cut short. That part's own problem is reported
  instead.
- A marker with `x="missing"` gets a warning, and prints as `⟦missing⟧` inside its passage.
- An `x` that only one language has isn't a problem, since a translation may drop formatting. It only
  gets a warning under `--only mismatched`, after any other problem at the same place.
- An opener or closer without its partner takes no match from the other passage. An `it` without a
  valid `pos` is matched as the standalone that it's printed as.
- An element in a code, other than a `sub`, is an error. It's left out whole, as a `sub` is.
- A code that's only white space isn't empty, so `--codes` prints it.

### Columns
- A terminal with fewer than 20 columns gets lines of 100, unless `--width` is given.
- A marker or a spelled-out character that fits its column stays whole, whatever is beside it, and even
  if its code has a space or a line break. A wider one, such as `⟦missing⟧` at a width of 20, is split
  where the line is full, which may be inside an escape. The rest of it wraps as text does.
- `⟦\n⟧` in the text ends its line, whatever is beside it.
- A vowel sign or other joining sign with no room after a marker begins the next line, unless the line
  ends earlier, at a space or a wide character.
- A `tuid` or a language tag is never split, so its heading or title may be wider than the line.

### Picking out units
- An accent counts even if it has no composed form, as in a stressed Russian `а́`, so a phrase is never
  found just before a combining mark that Unicode calls a diacritic. A vowel sign or a virama isn't
  taken for one, so `कर` finds `करें` and `कर्म`.
- Case is folded alike in every language, so Turkish `İ` is an `i` with an accent.
- Apostrophes are evened out after case, so `'n` finds `ŉ`, which folds to `ʼn`.
- White space is what Unicode calls White_Space, in a phrase and in a passage.
- The count of the units shown is in plain digits. There's none if input or output fails.
