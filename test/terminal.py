#!/usr/bin/env python3
"""Checks that the built program, $PROGRAM, takes its width from a real terminal."""
import fcntl
import os
import pty
import struct
import subprocess
import termios

EXAMPLE = os.path.join(os.path.dirname(__file__), '../examples/editor.tmx')


def heading_width(columns, *options):
    ours, theirs = pty.openpty()
    fcntl.ioctl(theirs, termios.TIOCSWINSZ, struct.pack('4H', 24, columns, 0, 0))
    with subprocess.Popen([os.environ['PROGRAM'], 'show', EXAMPLE, 'en', 'fr', *options],
                          stdout=theirs) as program:
        os.close(theirs)
        output = b''
        try:
            while chunk := os.read(ours, 4096):
                output += chunk
        except OSError:  # This is how Linux says that the other end has closed.
            pass
    os.close(ours)
    assert program.returncode == 0
    return len(output.decode().splitlines()[1])


assert heading_width(47) == 47
assert heading_width(20) == 20
assert heading_width(19) == 100
assert heading_width(47, '-w', '30') == 30
