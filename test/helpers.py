"""What the scripts share: building memories, running $PROGRAM, and reading back what it prints."""
import os
import random
import re
import subprocess

HEADER = ('<header creationtool="t" creationtoolversion="1" segtype="sentence" o-tmf="t" '
          'adminlang="en" srclang="en" datatype="html"/>')
LANGUAGE = '{http://www.w3.org/XML/1998/namespace}lang'
WORDS = ['word ', '  ', 'é', '日本語', '😀', '\t', '\r\n', '&#13;', '&lt;b&gt;', '&amp;', '&#xA0;',
         '{1}', '\\n', '" │ "', '⟦1⟧', '<![CDATA[ <&> ]]>', '<!-- comment -->']


def memory(units):
    return f'<tmx version="1.4">{HEADER}<body>{units}</body></tmx>'


def variant(language, content):
    return f'<tuv xml:lang="{language}"><seg>{content}</seg></tuv>'


def random_memory(unit_count):
    rng = random.Random(1)

    def words():
        return ''.join(rng.choices(WORDS, k=rng.randrange(8)))

    def content():
        return f'{words()}<bpt i="1" x="1">&lt;b></bpt>{words()}<ph/><ept i="1"/>{words()}'

    def unit():
        languages = rng.sample(['en', 'fr', 'de'], rng.randint(1, 3))
        return '<tu>' + ''.join(variant(each, content()) for each in languages) + '</tu>\n'

    return memory(''.join(unit() for _ in range(unit_count)))


def run(document, command, *arguments, encoding='utf-8', exit_code=0):
    result = subprocess.run([os.environ['PROGRAM'], command, '-', *arguments],
                            input=document.encode(encoding), capture_output=True, timeout=120)
    assert result.returncode == exit_code, (result.returncode, result.stderr[:500])
    return result.stdout.decode(), result.stderr.decode()


def tsv_passages(output):
    """The two printed passages of each unit."""
    return [line.split('\t')[2:] for line in output.split('\n')[1:-1]]


def plain_text(printed):
    """Removes the markers, and undoes the escapes."""
    if printed == '⟦missing⟧':
        return None
    return re.sub('⟦(.*?)⟧', lambda m: m[1].encode().decode('unicode_escape') * (m[1][0] == '\\'),
                  printed)


def text_of(element):
    """The text of a <seg> or a <hi>, without its native codes."""
    return (element.text or '') + ''.join(
        (text_of(child) if child.tag == 'hi' else '') + (child.tail or '') for child in element)


def expected_rows(root):
    """The English and French text of each unit, as Python's XML parser read it."""
    for unit in root.iter('tu'):
        texts = {}
        for tuv in unit.iter('tuv'):
            language = tuv.get(LANGUAGE) or tuv.get('lang')
            texts.setdefault(language.strip().lower(), text_of(tuv.find('seg')))
        yield [texts.get('en'), texts.get('fr')]
