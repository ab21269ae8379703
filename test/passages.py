#!/usr/bin/env python3
"""Checks that the text and codes which the built program prints are those in the memory.

The memories are large and random. Python's own XML parser and CSV reader say what to expect.
"""
import csv
import io
import random
import unicodedata
from xml.etree import ElementTree

from helpers import (WORDS, expected_rows, memory, plain_text, random_memory, run, tsv_passages,
                     variant)


def expected_texts(document):
    return list(expected_rows(ElementTree.fromstring(document)))


def check_tsv():
    document = random_memory(50_000)
    output, _ = run(document, 'show', 'en', 'fr', '--tsv')
    rows = tsv_passages(output)
    assert [[plain_text(cell) for cell in row] for row in rows] == expected_texts(document)
    for encoding in ['utf-16', 'utf-16-be']:
        assert run(document, 'show', 'en', 'fr', '--tsv', encoding=encoding)[0] == output


def check_import():
    """A reader that honors quotes gets the same fields as a split at tabs, and all of the text."""
    rng = random.Random(4)
    pieces = ['"', '"', '""', "'", ',', ' ', 'a', '\\', '\t', '\n', '\r', '⟦\\u0022⟧', '\u0301']

    def text():
        return ''.join(rng.choices(pieces, k=rng.randrange(4)))

    def written(text):
        return ''.join(f'&#{ord(char)};' for char in text)

    languages = ['"en', '"fr"']
    units = [[text(), text(), text()] for _ in range(5_000)]
    document = memory(''.join(
        f'<tu tuid="{written(tuid)}">{variant(written(languages[0]), written(left))}'
        f'{variant(written(languages[1]), written(right))}</tu>' for tuid, left, right in units))
    output, _ = run(document, 'show', *languages, '--tsv')
    rows = list(csv.reader(io.StringIO(output, newline=''), delimiter='\t'))
    assert rows == [line.split('\t') for line in output.split('\n')[:-1]]
    assert [[plain_text(field) for field in row[1:]] for row in rows] == [['tuid', *languages], *units]


def split_at_column(line, column):
    at = 0
    while column > 0:
        column -= 2 if unicodedata.east_asian_width(line[at]) in 'WF' else 1
        at += 1
    return line[:at], line[at:]


def rejoined_columns(document, *options):
    units = []
    for line in run(document, 'show', 'en', 'fr', '-w', '43', *options)[0].split('\n')[1:-1]:
        if line.startswith('──'):
            units.append(['', ''])
            continue
        left, rest = split_at_column(line, 20)
        assert rest.startswith(' │'), line
        for side, cell in enumerate([left.rstrip(' '), rest[3:]]):
            units[-1][side] += cell if cell == '⟦missing⟧' else cell[1:-1]
    return units


def check_columns():
    document = random_memory(3_000)
    units = rejoined_columns(document)
    assert [[plain_text(cell) for cell in unit] for unit in units] == expected_texts(document)


def spelled_out(text):
    names = {'\n': 'n', '\r': 'r', '\t': 't', '⟦': 'u27E6', '⟧': 'u27E7'}
    return ''.join(f'⟦\\{names[char]}⟧' if char in names else char for char in text or '')


def check_codes():
    """A code may hold whatever a passage's text may."""
    rng = random.Random(3)

    def words():
        return ''.join(rng.choices(WORDS, k=rng.randrange(5)))

    def content():
        return ''.join(f'<ph x="{x}">{words()}</ph>{words()}' for x in rng.sample(range(4), 3))

    def expected(seg):
        return ''.join(f'⟦{ph.get("x")}/{"=" if ph.text else ""}{spelled_out(ph.text)}⟧'
                       + spelled_out(ph.tail) for ph in seg)

    document = memory(''.join(f'<tu>{variant("en", content())}{variant("fr", content())}</tu>'
                              for _ in range(5_000)))
    units = [[expected(seg) for seg in unit.iter('seg')]
             for unit in ElementTree.fromstring(document).iter('tu')]
    output, _ = run(document, 'show', 'en', 'fr', '--tsv', '--codes')
    assert tsv_passages(output) == units
    assert rejoined_columns(document, '--codes') == units


check_tsv()
check_import()
check_columns()
check_codes()
