#!/usr/bin/env python3
"""Runs the built program, $PROGRAM, on a large memory and on extreme ones.

The text that it prints is compared with what Python's own XML parser reads.
"""
import os
import random
import re
import subprocess
import unicodedata
from xml.etree import ElementTree

HEADER = ('<header creationtool="t" creationtoolversion="1" segtype="sentence" o-tmf="t" '
          'adminlang="en" srclang="en" datatype="html"/>')
LANGUAGE = '{http://www.w3.org/XML/1998/namespace}lang'
WORDS = ['word ', '  ', 'é', '日本語', '😀', '\t', '\r\n', '&#13;', '&lt;b&gt;', '&amp;', '&#xA0;',
         '{1}', '\\n', '" │ "', '⟦1⟧', '<![CDATA[ <&> ]]>', '<!-- comment -->']


def memory(units):
    return f'<tmx version="1.4">{HEADER}<body>{units}</body></tmx>'


def variant(language, content):
    return f'<tuv xml:lang="{language}"><seg>{content}</seg></tuv>'


def run(document, command, *arguments, encoding='utf-8', exit_code=0):
    result = subprocess.run([os.environ['PROGRAM'], command, '-', *arguments],
                            input=document.encode(encoding), capture_output=True, timeout=120)
    assert result.returncode == exit_code, (result.returncode, result.stderr[:500])
    return result.stdout.decode(), result.stderr.decode()


def plain_text(printed):
    """Removes the markers, and undoes the escapes."""
    if printed == '⟦missing⟧':
        return None
    return re.sub('⟦(.*?)⟧', lambda m: m[1].encode().decode('unicode_escape') * (m[1][0] == '\\'),
                  printed)


def expected_texts(document):
    for unit in ElementTree.fromstring(document).iter('tu'):
        texts = {}
        for tuv in unit:
            seg = tuv.find('seg')
            texts[tuv.get(LANGUAGE)] = (seg.text or '') + ''.join(each.tail or '' for each in seg)
        yield [texts.get('en'), texts.get('fr')]


def random_memory(unit_count):
    rng = random.Random(1)

    def words():
        return ''.join(rng.choices(WORDS, k=rng.randrange(8)))

    def content():
        return f'{words()}<bpt i="1" x="1">&lt;b></bpt>{words()}<ph/><ept i="1"/>{words()}'

    def unit():
        languages = rng.sample(['en', 'fr', 'de'], rng.randint(1, 3))
        return '<tu>' + ''.join(variant(each, content()) for each in languages) + '</tu>\n'

    return memory(''.join(unit() for _ in range(unit_count)))


def check_tsv():
    document = random_memory(50_000)
    output, _ = run(document, 'show', 'en', 'fr', '--tsv')
    rows = [line.split('\t')[2:] for line in output.split('\n')[1:-1]]
    assert [[plain_text(cell) for cell in row] for row in rows] == list(expected_texts(document))
    for encoding in ['utf-16', 'utf-16-be']:
        assert run(document, 'show', 'en', 'fr', '--tsv', encoding=encoding)[0] == output


def split_at_column(line, column):
    at = 0
    while column > 0:
        column -= 2 if unicodedata.east_asian_width(line[at]) in 'WF' else 1
        at += 1
    return line[:at], line[at:]


def check_columns():
    document = random_memory(3_000)
    units = []
    for line in run(document, 'show', 'en', 'fr', '-w', '43')[0].split('\n')[1:-1]:
        if line.startswith('──'):
            units.append(['', ''])
            continue
        left, rest = split_at_column(line, 20)
        assert rest.startswith(' │'), line
        for side, cell in enumerate([left.rstrip(' '), rest[3:]]):
            units[-1][side] += cell if cell == '⟦missing⟧' else cell[1:-1]
    assert [[plain_text(cell) for cell in unit] for unit in units] == list(expected_texts(document))


def check_extremes():
    """Each of these would take minutes if the work grew with the square of its size."""
    count = 100_000

    def show(content, exit_code=0):
        document = memory(f'<tu>{variant("en", content)}</tu>')
        return run(document, 'show', 'en', 'en', exit_code=exit_code)

    openers = ''.join(f'<bpt i="{n}" x="{n}"/>' for n in range(count))
    closers = ''.join(f'<ept i="{n}"/>' for n in range(count))
    assert show(openers + closers)[0].count('⟦/') == 2 * count
    assert show(openers, exit_code=1)[1].count('\n') == count
    assert show('<hi>' * count + '</hi>' * count)[0].count('⟦/') == 2 * count
    assert show('q' * 20 * count)[0].count('q') == 40 * count

    attributes = ' '.join(f'a{n}=""' for n in range(count))
    variants = ''.join(variant(f'x-{n}', '') for n in range(count))
    assert run(memory(f'<tu {attributes}>{variants}</tu>'), 'check')[0].count('\n') == count + 1


def check_unfinished_download():
    document = random_memory(1_000).removesuffix('</body></tmx>') + '\0' * 40_000_000
    assert run(document, 'check', exit_code=1)[1].count('\n') == 3


check_tsv()
check_columns()
check_extremes()
check_unfinished_download()
