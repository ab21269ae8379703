#!/usr/bin/env python3
"""Runs the built program on memories that are extreme in one way or another.

Each of these would take minutes if the work grew with the square of its size.
"""
from helpers import memory, random_memory, run, variant


def check_extreme_units():
    count = 100_000

    def show(content, exit_code=0):
        document = memory(f'<tu>{variant("en", content)}</tu>')
        return run(document, 'show', 'en', 'en', exit_code=exit_code)

    openers = ''.join(f'<bpt i="{n}" x="{n}"/>' for n in range(count))
    closers = ''.join(f'<ept i="{n}"/>' for n in range(count))
    assert show(openers + closers)[0].count('⟦/') == 2 * count
    assert show(openers, exit_code=1)[1].count('\n') == count
    assert show('<hi>' * count + '</hi>' * count)[0].count('⟦/') == 2 * count
    assert show('q' * 20 * count)[0].count('q') == 40 * count

    attributes = ' '.join(f'a{n}=""' for n in range(count))
    variants = ''.join(variant(f'x-{n}', '') for n in range(count))
    assert run(memory(f'<tu {attributes}>{variants}</tu>'), 'check')[0].count('\n') == count + 1


def check_extreme_choices():
    count = 200_000

    def messages(english, french, *options):
        document = memory(f'<tu>{variant("en", english)}{variant("fr", french)}</tu>')
        return run(document, 'show', 'en', 'fr', '--tsv', *options)[1].splitlines()

    kept, hidden = ['tmx: 1 of 1 units shown'], ['tmx: 0 of 1 units shown']
    linked = [f'<ph x="{n}"/>' for n in range(count)]
    assert messages(''.join(linked), ''.join(reversed(linked)), '--only', 'matched') == kept
    assert len(messages('<ph/>' * count, '<hi/>' * count, '--only', 'mismatched')) == 2 * count + 1
    assert messages('a' * 20 * count, '', '--find', 'a' * 50_000 + 'b') == hidden
    assert messages('q\u0301' * 5 * count + 'q', '', '--find', 'q') == kept
    assert messages('a' + '\u0301\u0323' * 5 * count, '', '--find', 'a') == hidden
    assert messages('a' + ' ' * 20 * count + 'b', '', '--find', 'a b') == kept


def check_extreme_codes():
    count = 500_000
    for piece in ['qqqq', 'q ', 'q\n', 'q⟦', 'q⟧', 'q<!---->']:
        document = memory(f'<tu>{variant("en", f"<ph>{piece * count}</ph>")}</tu>')
        output, _ = run(document, 'show', 'en', 'en', '--codes')
        assert output.count('q') == 2 * count * piece.count('q')


def check_unfinished_download():
    document = random_memory(1_000).removesuffix('</body></tmx>') + '\0' * 40_000_000
    assert run(document, 'check', exit_code=1)[1].count('\n') == 3


check_extreme_units()
check_extreme_choices()
check_extreme_codes()
check_unfinished_download()
