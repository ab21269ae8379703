#!/usr/bin/env python3
"""Runs the built program, $PROGRAM, on a large memory and on extreme ones.

The text that it prints is compared with what Python's own XML parser reads.
"""
import csv
import io
import os
import random
import re
import subprocess
import unicodedata
from xml.etree import ElementTree

HEADER = ('<header creationtool="t" creationtoolversion="1" segtype="sentence" o-tmf="t" '
          'adminlang="en" srclang="en" datatype="html"/>')
LANGUAGE = '{http://www.w3.org/XML/1998/namespace}lang'
WORDS = ['word ', '  ', 'é', '日本語', '😀', '\t', '\r\n', '&#13;', '&lt;b&gt;', '&amp;', '&#xA0;',
         '{1}', '\\n', '" │ "', '⟦1⟧', '<![CDATA[ <&> ]]>', '<!-- comment -->']


def memory(units):
    return f'<tmx version="1.4">{HEADER}<body>{units}</body></tmx>'


def variant(language, content):
    return f'<tuv xml:lang="{language}"><seg>{content}</seg></tuv>'


def run(document, command, *arguments, encoding='utf-8', exit_code=0):
    result = subprocess.run([os.environ['PROGRAM'], command, '-', *arguments],
                            input=document.encode(encoding), capture_output=True, timeout=120)
    assert result.returncode == exit_code, (result.returncode, result.stderr[:500])
    return result.stdout.decode(), result.stderr.decode()


def plain_text(printed):
    """Removes the markers, and undoes the escapes."""
    if printed == '⟦missing⟧':
        return None
    return re.sub('⟦(.*?)⟧', lambda m: m[1].encode().decode('unicode_escape') * (m[1][0] == '\\'),
                  printed)


def expected_texts(document):
    for unit in ElementTree.fromstring(document).iter('tu'):
        texts = {}
        for tuv in unit:
            seg = tuv.find('seg')
            texts[tuv.get(LANGUAGE)] = (seg.text or '') + ''.join(each.tail or '' for each in seg)
        yield [texts.get('en'), texts.get('fr')]


def random_memory(unit_count):
    rng = random.Random(1)

    def words():
        return ''.join(rng.choices(WORDS, k=rng.randrange(8)))

    def content():
        return f'{words()}<bpt i="1" x="1">&lt;b></bpt>{words()}<ph/><ept i="1"/>{words()}'

    def unit():
        languages = rng.sample(['en', 'fr', 'de'], rng.randint(1, 3))
        return '<tu>' + ''.join(variant(each, content()) for each in languages) + '</tu>\n'

    return memory(''.join(unit() for _ in range(unit_count)))


def check_tsv():
    document = random_memory(50_000)
    output, _ = run(document, 'show', 'en', 'fr', '--tsv')
    rows = [line.split('\t')[2:] for line in output.split('\n')[1:-1]]
    assert [[plain_text(cell) for cell in row] for row in rows] == list(expected_texts(document))
    for encoding in ['utf-16', 'utf-16-be']:
        assert run(document, 'show', 'en', 'fr', '--tsv', encoding=encoding)[0] == output


def check_import():
    """A reader that honors quotes gets the same fields as a split at tabs, and all of the text."""
    rng = random.Random(4)
    pieces = ['"', '"', '""', "'", ',', ' ', 'a', '\\', '\t', '\n', '\r', '⟦\\u0022⟧', '\u0301']

    def text():
        return ''.join(rng.choices(pieces, k=rng.randrange(4)))

    def written(text):
        return ''.join(f'&#{ord(char)};' for char in text)

    languages = ['"en', '"fr"']
    units = [[text(), text(), text()] for _ in range(5_000)]
    document = memory(''.join(
        f'<tu tuid="{written(tuid)}">{variant(written(languages[0]), written(left))}'
        f'{variant(written(languages[1]), written(right))}</tu>' for tuid, left, right in units))
    output, _ = run(document, 'show', *languages, '--tsv')
    rows = list(csv.reader(io.StringIO(output, newline=''), delimiter='\t'))
    assert rows == [line.split('\t') for line in output.split('\n')[:-1]]
    assert [[plain_text(field) for field in row[1:]] for row in rows] == [['tuid', *languages], *units]


def split_at_column(line, column):
    at = 0
    while column > 0:
        column -= 2 if unicodedata.east_asian_width(line[at]) in 'WF' else 1
        at += 1
    return line[:at], line[at:]


def rejoined_columns(document, *options):
    units = []
    for line in run(document, 'show', 'en', 'fr', '-w', '43', *options)[0].split('\n')[1:-1]:
        if line.startswith('──'):
            units.append(['', ''])
            continue
        left, rest = split_at_column(line, 20)
        assert rest.startswith(' │'), line
        for side, cell in enumerate([left.rstrip(' '), rest[3:]]):
            units[-1][side] += cell if cell == '⟦missing⟧' else cell[1:-1]
    return units


def check_columns():
    document = random_memory(3_000)
    units = rejoined_columns(document)
    assert [[plain_text(cell) for cell in unit] for unit in units] == list(expected_texts(document))


def check_extremes():
    """Each of these would take minutes if the work grew with the square of its size."""
    count = 100_000

    def show(content, exit_code=0):
        document = memory(f'<tu>{variant("en", content)}</tu>')
        return run(document, 'show', 'en', 'en', exit_code=exit_code)

    openers = ''.join(f'<bpt i="{n}" x="{n}"/>' for n in range(count))
    closers = ''.join(f'<ept i="{n}"/>' for n in range(count))
    assert show(openers + closers)[0].count('⟦/') == 2 * count
    assert show(openers, exit_code=1)[1].count('\n') == count
    assert show('<hi>' * count + '</hi>' * count)[0].count('⟦/') == 2 * count
    assert show('q' * 20 * count)[0].count('q') == 40 * count

    attributes = ' '.join(f'a{n}=""' for n in range(count))
    variants = ''.join(variant(f'x-{n}', '') for n in range(count))
    assert run(memory(f'<tu {attributes}>{variants}</tu>'), 'check')[0].count('\n') == count + 1


def search_key(text):
    text = text.translate(str.maketrans('‘’ʼ\u2010\u2011', "'''--", '\xad'))
    folded = unicodedata.normalize('NFC', unicodedata.normalize('NFD', text).casefold())
    return re.sub(r'\s+', ' ', folded)


def check_search():
    """Markers fall anywhere, even inside a run of spaces or between a letter and its accent."""
    rng = random.Random(2)
    letters = 'eEéÉsSßẞﬆtσςΣᾴαİiqか한\u0301\u0323\u0345\u3099\u11ab \n\xa0\u2003'
    letters += "'‘’ʼ-\u2010\u2011\u2013\xad\xad"
    texts = [''.join(rng.choices(letters, k=rng.randrange(30))) for _ in range(20_000)]

    def marked(text):
        return ''.join(char + rng.choice(['', '', '<ph>e</ph>', '<hi/>']) for char in text)

    document = memory(''.join(f'<tu>{variant("en", marked(text))}</tu>' for text in texts))
    keys = [search_key(text) for text in texts]
    for phrase in ['E', 'e\u0301', 'SSt', ' q ', 's\xa0 Σ', 'ᾴ', 'i', 'İ', 'が', 'q\u0301', '한',
                   "s'", '’e', 't-', '\u2011\xad ', '\u2013']:
        pattern = re.compile(re.escape(search_key(phrase)) + '(?![\u0300-\u036f\u3099])')
        expected = [at + 1 for at, key in enumerate(keys) if pattern.search(key)]
        output, errors = run(document, 'show', 'en', 'en', '--tsv', '--find', phrase)
        assert [int(line.split('\t')[0]) for line in output.split('\n')[1:-1]] == expected, phrase
        assert expected and errors == f'tmx: {len(expected)} of {len(texts)} units shown\n'


def check_extreme_choices():
    """Each of these would take minutes if the work grew with the square of its size."""
    count = 200_000

    def messages(english, french, *options):
        document = memory(f'<tu>{variant("en", english)}{variant("fr", french)}</tu>')
        return run(document, 'show', 'en', 'fr', '--tsv', *options)[1].splitlines()

    kept, hidden = ['tmx: 1 of 1 units shown'], ['tmx: 0 of 1 units shown']
    linked = [f'<ph x="{n}"/>' for n in range(count)]
    assert messages(''.join(linked), ''.join(reversed(linked)), '--only', 'matched') == kept
    assert len(messages('<ph/>' * count, '<hi/>' * count, '--only', 'mismatched')) == 2 * count + 1
    assert messages('a' * 20 * count, '', '--find', 'a' * 50_000 + 'b') == hidden
    assert messages('q\u0301' * 5 * count + 'q', '', '--find', 'q') == kept
    assert messages('a' + '\u0301\u0323' * 5 * count, '', '--find', 'a') == hidden
    assert messages('a' + ' ' * 20 * count + 'b', '', '--find', 'a b') == kept


def spelled_out(text):
    names = {'\n': 'n', '\r': 'r', '\t': 't', '⟦': 'u27E6', '⟧': 'u27E7'}
    return ''.join(f'⟦\\{names[char]}⟧' if char in names else char for char in text or '')


def check_codes():
    """A code may hold whatever a passage's text may."""
    rng = random.Random(3)

    def words():
        return ''.join(rng.choices(WORDS, k=rng.randrange(5)))

    def content():
        return ''.join(f'<ph x="{x}">{words()}</ph>{words()}' for x in rng.sample(range(4), 3))

    def expected(seg):
        return ''.join(f'⟦{ph.get("x")}/{"=" if ph.text else ""}{spelled_out(ph.text)}⟧'
                       + spelled_out(ph.tail) for ph in seg)

    document = memory(''.join(f'<tu>{variant("en", content())}{variant("fr", content())}</tu>'
                              for _ in range(5_000)))
    units = [[expected(seg) for seg in unit.iter('seg')]
             for unit in ElementTree.fromstring(document).iter('tu')]
    output, _ = run(document, 'show', 'en', 'fr', '--tsv', '--codes')
    assert [line.split('\t')[2:] for line in output.split('\n')[1:-1]] == units
    assert rejoined_columns(document, '--codes') == units


def check_extreme_codes():
    """Each of these would take minutes if the work grew with the square of its size."""
    count = 500_000
    for piece in ['qqqq', 'q ', 'q\n', 'q⟦', 'q⟧', 'q<!---->']:
        document = memory(f'<tu>{variant("en", f"<ph>{piece * count}</ph>")}</tu>')
        output, _ = run(document, 'show', 'en', 'en', '--codes')
        assert output.count('q') == 2 * count * piece.count('q')


def check_unfinished_download():
    document = random_memory(1_000).removesuffix('</body></tmx>') + '\0' * 40_000_000
    assert run(document, 'check', exit_code=1)[1].count('\n') == 3


check_tsv()
check_import()
check_columns()
check_extremes()
check_search()
check_extreme_choices()
check_codes()
check_extreme_codes()
check_unfinished_download()
