#!/bin/sh
# Tries the built program, $PROGRAM, in an empty folder.
set -eu

echo 'word "zu" Sentence means yes' > tiny.grammar
"$PROGRAM" check tiny.grammar
