# Reviews

## 2027-01-06, after `--codes` (216f60d)
**No bug was found.**

What was tried, on the built program:
- 20,000 random units with crossed, repeated and unpaired markers, and with brackets, controls, emoji
  and combining marks in text and codes. A separate model agreed on the TSV (in UTF-8, in UTF-16 and with
  CR LF, with and without `--codes`), on the three states and on about 90 phrases. The columns read back
  whole at five widths from 20 to 100.
- Every character from U+0020 up that XML allows, as text and as a code.
- 4,000 damaged files. None that expat refuses passed, none panicked, and `--codes` never changed
  standard error or the exit code.
- About 40 searches at the edges of case and accents, and phrases that look like options.
- Text that imitates the columns, a memory twice over, one inside another, one cut short, one emptied
  during a run, a link, a folder, a full disk, and the output piped back in.
- A passage of 5 MB, a code of 4 MB, a million nested `hi`s, and 200,000 markers, attributes or
  languages in one unit. The slowest run took 5 seconds.

### For the owner to decide
None of these breaks a stated rule, but each could hurt a user. The worst is first.
1. **A quote in `--tsv` can merge rows in the program that reads it.** Fields aren't quoted. With the
   three passages `"Hello, he said`, `two` and `and left."`, the lines are right, but Python's `csv`
   reads them as one row, with unit 1's English beside unit 3's French. Should README.md say to turn
   quoting off when importing?
2. **One byte that can't be decoded hides every unit.** A memory that's cut just before an `é` prints the
   units before the cut. Cut one byte later, it prints none. Both exit with 1 and give the place. A
   Japanese or Russian download will often be cut inside a character. Should the earlier units print?
3. **A memory that mixes `fr` and `fr-FR` looks untranslated.** `show … en fr --only untranslated` lists
   the `fr-FR` units as `⟦missing⟧`, with no warning and exit code 0. Only `check` shows the second tag.
4. **A translation with all of its words gone is `matched`,** if it kept a marker, as with
   `Hello <ph x="1">{0}</ph>` opposite `<ph x="1">{0}</ph>`. No state that needs work lists it.
5. **A marker that stands for a line break joins two words.** In `one<ph x="1">&lt;br/></ph>two`,
   `--find 'one two'` finds nothing, and `--find etw` finds the unit.
6. **A second variant of a language isn't searched.** If a unit's first `fr` is empty and its second is
   `voiture`, `--find voiture` shows no unit. There's the usual warning about the variant.
7. **A phrase that isn't UTF-8 isn't refused.** `café` typed in Latin-1 gets `0 of 1 units shown` and
   exit code 0 from a memory that has it.
8. **Columns can break a Hindi word that would fit on the next line.** At `-w 44`, `चाहता` was split
   into `चा` and `हता`, though its line had spaces. Nothing is lost.

## 2027-01-06, a second look at the same code (98abc81)
**One small bug was found.** It's in the layout, and no text is lost.

### Bug: a marker that fits its column is split if a vowel sign follows it
Bengali puts a case ending straight after a placeholder. Save this as `bn.tmx`:

    <tmx version="1.4"><header/><body><tu>
    <tuv xml:lang="en"><seg><ph x="1">{file_name}</ph>'s size</seg></tuv>
    <tuv xml:lang="bn"><seg><ph x="1">{file_name}</ph>ের আকার</seg></tuv>
    </tu></body></tmx>

`tmp/main show bn.tmx en bn --codes -w 40` should print `⟦1/={file_name}⟧` on one line on both sides.
It's 16 wide, a line has room for 16, and NOTES.md says that a marker that fits is kept whole. The
program keeps it whole on the left, and splits it on the right:

    en                 │ bn
    ── 1 ───────────────────────────────────
    "⟦1/={file_name}⟧" │ "⟦1/={file_name}"
    "'s size"          │ "⟧ের আকার"

It doesn't need `--codes`: without the `x`s, `-w 20` splits `⟦R#1/⟧`. It also happens before `ा`, `ா`,
`ு`, `ำ`, `ﾞ` and a skin tone. Of 30,000 random markers that fit, at widths from 20 to 60, the only ones
split came just before such a character, and filled the line or were one column short of it.

### What else was tried, on the built program
- A reader that waits 70 seconds, as a pager may, on a pipe, a socket and a terminal, blocking or not,
  with and without standard error. No byte was lost. Input that stalls for a minute was read whole.
- Closed standard streams, a full standard error, a FIFO, `<(…)`, `/dev/stdin`, and file names with
  escapes, line breaks or bytes that aren't UTF-8.
- A memory of 4.8 GB with ten million units. Its last unit was found and its error rightly placed, in
  42 seconds. Also 900 MB of UTF-16 with CR LF, large memories in five scripts, and runs of 300,000 or
  more accents, flags, joiners or jamo.
- The places of 9,480 unpaired markers, with each encoding and line ending. Expat agreed on all.
- `--find` on 15,282 characters that have case or decompose, in four spellings, and on every character
  of Unicode 14 as a possible space.
- The columns' alignment in 20 samples of scripts, against the C library's widths. Only the two with
  emoji sequences differed, and terminals disagree on those.
- A `tu` inside a `tu`, one never closed, two run together, a namespace, and malformed references.

### For the owner to decide
These add to the eight above. The worst is first.
1. **Doing what the encoding message says doesn't help.** A Latin-1 memory gets `the encoding ISO-8859-1
   can't be read; convert the file to UTF-8`. After `iconv -f latin1 -t utf8` it gets the same message
   and no units, since its declaration is unchanged. Should the message say to change that too?
2. **Without `x`, a warning can point at the wrong placeholder.** With `<ph>{0}</ph> of <ph>{1}</ph>`
   opposite `<ph>{1}</ph>`, `--only mismatched` warns of `⟦L#2/⟧`, which is the `{1}` that was kept.
   With `{1}` twice on the right, the unit is `matched`. Both follow the rule that codes play no part.
3. **A search misses text that looks the same on the screen.** `l'eau` doesn't find `l’eau`, `e-mail`
   doesn't find it with a non-breaking hyphen, and `Benutzer` doesn't find it with a soft hyphen inside.
   `ışık` doesn't find `IŞIK`, since case is folded alike in every language.
4. **A second `--find` or `--only` silently replaces the first.** `--find red --find save` shows a unit
   that has no `red`, and hides the one that has.
5. **A translation that's just a zero-width space is `matched`,** though it looks empty.
6. **`--tsv` prints a passage such as `=1+1` as it is,** so a spreadsheet may take it for a formula.
   No spreadsheet was tried.
7. **Warnings take much more memory than the file.** A 150 MB memory that uses the old `lang` throughout
   took 1.9 GB to check, and printed the same warning four million times.
8. **Two rules of search disagree on the Greek iota subscript.** `τῶ` finds `τῷ`. NOTES.md says that a
   phrase is never found just before a diacritic, which this is, but full folding makes it a letter.
