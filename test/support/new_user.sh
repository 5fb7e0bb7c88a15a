# What the scripts share, to act as a new user would. Each one sources this from the package's
# folder, and gets an empty folder in $work and a machine with no saved proof results.
set -eu

package=$PWD
work=$(mktemp -d)
trap 'rm -rf "$work"' EXIT
export STET_CACHE="$work/cache"

# Prints README.md's code block in the given language: the first if $2 is 1, and so on.
readme_block() {
  awk -v fence='```'"$1" -v wanted="$2" '
    $0 == "```" { inside = 0 }
    inside && seen == wanted { print }
    $0 == fence { inside = 1; seen++ }
  ' "$package/README.md"
}

# Runs a command, which has to exit with 0 and report nothing as unproved. What it printed is left
# in $work/log.
passes() {
  status=0
  "$@" > "$work/log" 2>&1 || status=$?
  if [ "$status" -ne 0 ] || grep -q -e 'NOT PROVED' -e 'NOT READY' -e ': not proved' "$work/log"; then
    cat "$work/log"
    echo "'$*' didn't pass. It exited with $status."
    exit 1
  fi
}

# Makes a program of README.md's first example, moves to its folder, and adds the package to it.
add_to_new_program() {
  cd "$work"
  passes stet new program tool empty
  cd program
  readme_block stet 1 > src/main.stet
  passes stet add "$package" local/tenure
}
