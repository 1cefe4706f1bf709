#!/bin/sh
# Releases each of README.md's examples as a user would, in a program that has added this package
# and must not panic. What it prints has to match the comments on the lines that print.
set -eu

package=$PWD
work=$(mktemp -d)
trap 'rm -rf "$work"' EXIT
cd "$work"
stet new . tool empty > /dev/null
stet add "$package" local/thinner > /dev/null

count=$(grep -c '^```stet' "$package/README.md")
for example in $(seq "$count"); do
  printf 'must not panic\n\n' > example.stet
  awk -v wanted="$example" '/^```/ { inside = /^```stet/ && ++seen == wanted; next } inside' \
    "$package/README.md" >> example.stet
  sed -n 's|.*Console\.print.*  // ||p' example.stet > expected
  [ -s expected ]
  stet release example.stet -o out/example
  out/example > printed
  diff expected printed
done
