#!/bin/sh
# Each of the README's examples can be released as a user's main program.
. test/support/importer.sh

example() {
  awk -v wanted="$1" '/^```/ { inside = /^```stet/ && ++seen == wanted; next } inside' \
    "$package/README.md"
}

example 1 | release
prints "baking + bread: 3" "bread: 0.75 to 0.75"

# The last two tie, so they may come in either order.
example 2 | release
first="hdr + nvidia -> black: lift 5 to 5, certain"
hdr="black -> hdr: lift 2.5 to 2.5, certain"
nvidia="black -> nvidia: lift 2.5 to 2.5, certain"
prints "$first" "$hdr" "$nvidia" || prints "$first" "$nvidia" "$hdr"

example 3 | release
prints "3 counts, bread: 9, rye: 0 to 2" "can't go below 0.2"
