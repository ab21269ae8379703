# Reviews

## 2027-01-06, after `--codes` (216f60d)
**No bug was found.**

What was tried, on the built program:
- 20,000 random units with crossed, repeated and unpaired markers, and with brackets, controls, emoji
  and combining marks in text and codes. A separate model agreed on the TSV (in UTF-8, in UTF-16 and with
  CR LF, with and without `--codes`), on the three states and on about 90 phrases. The columns read back
  whole at five widths from 20 to 100.
- Every character from U+0020 up that XML allows, as text and as a code.
- 4,000 damaged files. None that expat refuses passed, none panicked, and `--codes` never changed
  standard error or the exit code.
- About 40 searches at the edges of case and accents, and phrases that look like options.
- Text that imitates the columns, a memory twice over, one inside another, one cut short, one emptied
  during a run, a link, a folder, a full disk, and the output piped back in.
- A passage of 5 MB, a code of 4 MB, a million nested `hi`s, and 200,000 markers, attributes or
  languages in one unit. The slowest run took 5 seconds.

### For the owner to decide
None of these breaks a stated rule, but each could hurt a user. The worst is first.
1. **A quote in `--tsv` can merge rows in the program that reads it.** Fields aren't quoted. With the
   three passages `"Hello, he said`, `two` and `and left."`, the lines are right, but Python's `csv`
   reads them as one row, with unit 1's English beside unit 3's French. Should README.md say to turn
   quoting off when importing?
2. **One byte that can't be decoded hides every unit.** A memory that's cut just before an `é` prints the
   units before the cut. Cut one byte later, it prints none. Both exit with 1 and give the place. A
   Japanese or Russian download will often be cut inside a character. Should the earlier units print?
3. **A memory that mixes `fr` and `fr-FR` looks untranslated.** `show … en fr --only untranslated` lists
   the `fr-FR` units as `⟦missing⟧`, with no warning and exit code 0. Only `check` shows the second tag.
4. **A translation with all of its words gone is `matched`,** if it kept a marker, as with
   `Hello <ph x="1">{0}</ph>` opposite `<ph x="1">{0}</ph>`. No state that needs work lists it.
5. **A marker that stands for a line break joins two words.** In `one<ph x="1">&lt;br/></ph>two`,
   `--find 'one two'` finds nothing, and `--find etw` finds the unit.
6. **A second variant of a language isn't searched.** If a unit's first `fr` is empty and its second is
   `voiture`, `--find voiture` shows no unit. There's the usual warning about the variant.
7. **A phrase that isn't UTF-8 isn't refused.** `café` typed in Latin-1 gets `0 of 1 units shown` and
   exit code 0 from a memory that has it.
8. **Columns can break a Hindi word that would fit on the next line.** At `-w 44`, `चाहता` was split
   into `चा` and `हता`, though its line had spaces. Nothing is lost.
