#!/bin/sh
set -eu

"$PROGRAM" | grep -q 'Brace the Giant Kite'
