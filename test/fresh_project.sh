# A script sources this to work in a fresh project, to which the package is added as README.md says.
# Releasing the package by itself doesn't check what such a project's release does.
set -eu

package=$PWD
work=$(mktemp -d)
trap 'rm -rf "$work"' EXIT

mkdir "$work/app"
cd "$work/app"
stet new . tool empty
stet add "$package" me/branch_lanes

# Releases the program that's on standard input, and checks that it prints $1.
expect_release() {
  cat > src/main.stet
  stet release
  printed=$(out/main)
  if [ "$printed" != "$1" ]; then
    printf 'It printed:\n%s\nand not:\n%s\n' "$printed" "$1"
    exit 1
  fi
}
