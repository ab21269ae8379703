#!/usr/bin/env python3
"""Damages a memory in many small ways, and compares the built program, $PROGRAM, with expat.

Reading XML is the part that no proof covers. A file that expat rejects must never pass, and has to
get an error unless it was partly left unread. One that passes has to show the text that expat reads.
"""
import os
import random
import re
import subprocess
import sys
from xml.etree import ElementTree
from xml.parsers import expat

from helpers import expected_rows, plain_text, tsv_passages

MEMORY = '''<?xml version="1.0" encoding="UTF-8" standalone="no"?>
<!-- a comment --><?target data?>
<!DOCTYPE tmx PUBLIC "-//LISA//EN" 'tmx14.dtd' [ <!-- c --> ]>
<tmx version="1.4"><header/><body>
<tu tuid='a &amp; b'><note>n</note>
<tuv xml:lang="en"><seg> é <bpt i="1" x="1">&lt;b></bpt>&#233;<ept i="1"/>&#x1F600; ]</seg></tuv>
<tuv xml:lang="fr"><seg>a<![CDATA[ <&> ]]><!-- c -->\r\n<hi x="1">日<?p q?>&quot;</hi><ph/></seg></tuv>
</tu>
</body></tmx>
'''.encode()

# In the last two, no DTD can define an entity.
MEMORIES = [MEMORY, MEMORY.replace(b'"no"', b'"yes"'), re.sub(b" PUBLIC.*dtd'", b'', MEMORY)]

# U+FEFF isn't here, since XML's fifth edition allows it in a name and expat follows the fourth.
INSERTIONS = [each.encode() for each in [
    '<', '>', '&', ';', '"', "'", '=', '/', '!', '?', '-', '--', '[', ']', ']]>', '#', 'x', '0', ' ',
    '\t', '\r', '\n', '\0', '\x0c', '\x1b', '\x85', '\ufffe', '⟦', '<!--', '-->', '<![CDATA[',
    '<?', '?>', '</seg>', '<hi>', '</hi>', '&#0;', '&#13;', '&nbsp;', '&1;',
    '<?xml version="1.0"?>',
]] + [b'\xff', b'\xc3', b'\xc0\x80', b'\xed\xa0\x80']


def damage(document, rng):
    for _ in range(rng.choice([1, 1, 2])):
        at = rng.randrange(len(document) + 1)
        insertion = rng.choice(INSERTIONS) if rng.random() < 0.7 else b''
        document = document[:at] + insertion + document[at + rng.choice([0, 0, 1, 2, 5]):]
    return document


def check_unsupported(document, messages):
    """A file that has no error, but something unsupported, is well formed as far as it was read."""
    if 'the declarations in a DOCTYPE' in messages:
        return
    try:
        expat.ParserCreate().Parse(document, True)
    except (expat.ExpatError, LookupError) as error:
        if "can't be read; convert" not in messages or 'declaration not well-formed' in str(error):
            sys.exit(f'{document} got no error, but expat says: {error}')


def show(document, *options):
    return subprocess.run([os.environ['PROGRAM'], 'show', '-', 'en', 'fr', '--tsv', *options],
                          input=document, capture_output=True, timeout=60)


def check_codes(document, plain):
    """However a file is damaged, --codes changes nothing but what's in the markers."""
    coded = show(document, '--codes')
    assert (coded.returncode, coded.stderr) == (plain.returncode, plain.stderr), document
    struck = re.sub(r'(⟦[^=⟦⟧]+)=(?:[^⟦⟧\t\n]|⟦\\\w+⟧)+⟧', r'\1⟧', coded.stdout.decode())
    assert struck == plain.stdout.decode(), document


def passes(document):
    result = show(document)
    assert result.returncode in (0, 1, 2, 3), (document, result.stderr)
    check_codes(document, result)
    # The program takes this spelling of UTF-8 on purpose, and expat doesn't know it.
    document = document.replace(b'"UTF8"', b'"UTF-8"')
    if result.returncode == 3:
        check_unsupported(document, result.stderr.decode())
    if result.returncode != 0:
        return False
    try:
        root = ElementTree.fromstring(document)
    except (ElementTree.ParseError, LookupError) as error:
        sys.exit(f'{document} passed, but expat says: {error}')
    rows = tsv_passages(result.stdout.decode())
    assert [[plain_text(cell) for cell in row] for row in rows] == list(expected_rows(root)), document
    return True


count = int(sys.argv[1]) if len(sys.argv) > 1 else 3_000
rng = random.Random(1)
for memory in MEMORIES:
    assert passes(memory)
    passed_count = sum(passes(damage(memory, rng)) for _ in range(count))
    assert passed_count > count / 10, 'too few files passed for their text to be compared'
