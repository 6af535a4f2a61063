# The shell scripts here begin by reading this file. It follows README.md's Getting started, and
# leaves them in a new program that has added the package. With no #!, it isn't run by itself.
set -eu

package=$PWD
work=$(mktemp -d)
trap 'rm -rf "$work"' EXIT

fail() {
  echo "$1" >&2
  exit 1
}

# Prints the block of kind $2, such as stet or sh, from README.md's section $1.
readme() {
  sed -n "/^## $1\$/,/^## /p" "$package/README.md" | sed -n "/^\`\`\`$2\$/,/^\`\`\`\$/p" | grep -v '^```'
}

commands=$(readme 'Getting started' sh)
DIR=$package
cd "$work"
eval "$commands"
