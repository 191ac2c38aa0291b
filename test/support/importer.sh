# Helpers for the scripts that release programs which import this package. Such a script starts in
# the package's folder, and stops at the first command that fails.

set -eu

package=$PWD
scratch=$(mktemp -d)
trap 'rm -rf "$scratch"' EXIT

# start_project NAME STARTER...
# Creates a project that has added the package, and goes to its folder.
start_project() {
  cd "$scratch"
  stet new "$@" > /dev/null
  cd "$1"
  stet add "$package" local/cutrange
}

# expect_tool_to_print TEXT
# Releases and runs the tool whose main file is on standard input, in the current project.
expect_tool_to_print() {
  cat > src/main.stet
  stet release
  printed=$(out/main)
  if [ "$printed" != "$1" ]; then
    echo "The tool should print $1, but printed $printed" >&2
    exit 1
  fi
}
