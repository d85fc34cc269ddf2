#!/bin/sh
# Tests the cmaptool that's in the current folder, and writes its files there.
#
# A case is a function in cmaptool_tests/ whose name begins with test_. Each runs in an empty folder
# and a shell of its own, and fails at its first command that does.
set -u

tests=$(cd "$(dirname "$0")/cmaptool_tests" && pwd)
PATH=$PWD:$PATH
cases=$(mktemp -d "$PWD/cases.XXXXXX") || exit 1
passed=0 failed=0

for topic in "$tests"/*.sh; do
  for name in $(sed -n 's/^\(test_[A-Za-z0-9_]*\) *().*/\1/p' "$topic"); do
    # This can't be the condition of the `if`, since the shell would then ignore -e inside it.
    (
      set -e
      mkdir "$cases/$name"
      cd "$cases/$name"
      . "$tests/helpers.sh"
      . "$topic"
      "$name"
    ) < /dev/null
    if [ $? -eq 0 ]; then
      passed=$((passed + 1))
    else
      failed=$((failed + 1))
      echo "${topic##*/}: $name failed" >&2
    fi
  done
done

echo "cmaptool: $passed cases passed, and $failed failed"
[ $passed -gt 0 ] && [ $failed -eq 0 ]
