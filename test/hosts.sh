#!/bin/sh
# Builds the library for C, and runs the C programs against it. It runs in the package's folder.
set -eu

work=$(mktemp -d)
trap 'rm -rf "$work"' EXIT
stet build --lib c cmap.stet -o "$work/lib"

# compile NAME [FLAG...] builds hosts/c/NAME.c.
compile() {
  name=$1
  shift
  cc -O2 -Wall -Wextra -Werror -iquote "$work/lib" "hosts/c/$name.c" "$work/lib/libcmap.a" "$@" \
    -pthread -o "$work/$name"
}

compile library_test
"$work/library_test"

compile cmaptool
(tests=$PWD/hosts/c/cmaptool_test.sh && cd "$work" && "$tests")

# Any font files that this script is given are compared with FreeType's reading too.
if freetype=$(pkg-config --cflags --libs freetype2); then
  compile freetype_test $freetype -ldl
  "$work/freetype_test" "$@"
else
  echo "FreeType isn't installed, so its test was skipped."
fi
