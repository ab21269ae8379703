#!/usr/bin/env python3
"""Compares the built program's --find with a search by Python's own case folding."""
import random
import re
import unicodedata

from helpers import memory, run, variant


def search_key(text):
    text = text.translate(str.maketrans('‘’ʼ\u2010\u2011', "'''--", '\xad'))
    folded = unicodedata.normalize('NFC', unicodedata.normalize('NFD', text).casefold())
    return re.sub(r'\s+', ' ', folded)


def check_search():
    """Markers fall anywhere, even inside a run of spaces or between a letter and its accent."""
    rng = random.Random(2)
    letters = 'eEéÉsSßẞﬆtσςΣᾴαİiqか한\u0301\u0323\u0345\u3099\u11ab \n\xa0\u2003'
    letters += "'‘’ʼ-\u2010\u2011\u2013\xad\xad"
    texts = [''.join(rng.choices(letters, k=rng.randrange(30))) for _ in range(20_000)]

    def marked(text):
        return ''.join(char + rng.choice(['', '', '<ph>e</ph>', '<hi/>']) for char in text)

    document = memory(''.join(f'<tu>{variant("en", marked(text))}</tu>' for text in texts))
    keys = [search_key(text) for text in texts]
    for phrase in ['E', 'e\u0301', 'SSt', ' q ', 's\xa0 Σ', 'ᾴ', 'i', 'İ', 'が', 'q\u0301', '한',
                   "s'", '’e', 't-', '\u2011\xad ', '\u2013']:
        pattern = re.compile(re.escape(search_key(phrase)) + '(?![\u0300-\u036f\u3099])')
        expected = [at + 1 for at, key in enumerate(keys) if pattern.search(key)]
        output, errors = run(document, 'show', 'en', 'en', '--tsv', '--find', phrase)
        assert [int(line.split('\t')[0]) for line in output.split('\n')[1:-1]] == expected, phrase
        assert expected and errors == f'tmx: {len(expected)} of {len(texts)} units shown\n'


check_search()
