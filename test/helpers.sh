# What the shell scripts share.

# Takes a text and a count, and prints that many copies with nothing between them.
repeat() { yes "$1" | head -n "$2" | tr -d '\n'; }
