# Makes a new project that has just added the package, and goes into it. Source it from the
# package's top.
set -eu

package=$(pwd)
work=$(mktemp -d)
trap 'rm -rf "$work"' EXIT
cd "$work"
stet new user tool empty
cd user
stet add "$package" local/together

# Releases the program on standard input, as out/main.
release() {
  cat > src/main.stet
  stet release
}

# The same, but it has to pass `stet prove` first, which doesn't search as long as a release does.
prove_and_release() {
  cat > src/main.stet
  stet prove
  stet release
}

# Checks that the released program prints just these lines.
prints() {
  out/main > "$work/printed" || return
  printf '%s\n' "$@" | diff - "$work/printed"
}
