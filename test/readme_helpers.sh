# What the scripts that run README.md's examples share. It has no #! line, so it isn't run as a test.

# Prints the number of each example, from 1.
example_numbers() {
  seq "$(grep -c '^```stet$' README.md)"
}

# Takes the language of a fenced block, and which one of those to print.
fenced() {
  awk -v fence="\`\`\`$1" -v wanted="$2" '
    /^```/ { inside = $0 == fence && ++seen == wanted; next }
    inside
  ' README.md
}

# Takes which example to print. Inside its own folder, the package has no scope in its name.
example() {
  fenced stet "$1" | sed 's|^import flash/coldswap|import coldswap|'
}

# Takes which example to print, and a line to insert before its policy, and so before it plans.
example_with() {
  example "$1" | awk -v line="  $2" '/^  policy = / { print line } 1'
}
