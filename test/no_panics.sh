#!/bin/sh
# Checks that a program that must not panic can be released, whichever calls it makes.
set -eu

package=$PWD
work=$(mktemp -d)
trap 'rm -rf "$work"' EXIT

# A guard that only the claims rule out passes here, but can get a caller's release refused,
# depending on its mix of calls. So there must be none to list.
stet check -v thinner.stet > "$work/guards"
diff /dev/null "$work/guards"

cd "$work"
stet new . tool empty > /dev/null
stet add "$package" local/thinner > /dev/null
sed 's|^import thinner|import local/thinner|' "$package/tests/every_call.stet" > caller.stet
stet release caller.stet -o out/caller
out/caller > printed
diff - printed << 'END'
[0, 10, 20, 70]
0.5
Reading { time: 70, value: 3 }
[0, 10, 20, 70, 80, 90]
0.5
Reading { time: 90, value: 5 }
[0, 10, 20, 70]
[0.5, 1, 1.5]
Keyframe { time: 70, values: [3, 2, 3] }
[0, 10, 20, 70, 80, 90]
[0.5, 1, 1.5]
Keyframe { time: 90, values: [5, 2, 3] }
END
