# A script sources this from the package's folder. It moves to an empty project that has added the
# package, as a user's would, and that's deleted when the script ends.
package=$PWD
work=$(mktemp -d)
trap 'rm -rf "$work"' EXIT

cd "$work"
stet new app tool
cd app
rm -rf src/* test/*
stet add "$package" drivers/bufcheck
