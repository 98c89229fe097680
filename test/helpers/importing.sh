# For scripts that try the package as a user would. It moves into a new project that has added it.
set -eu

package=$PWD
folder=$(mktemp -d)
trap 'rm -rf "$folder"' EXIT
mkdir "$folder/importer"
cd "$folder/importer"
stet new . tool empty
stet add "$package" local/mo

# Releases the program that's on standard input.
release() {
  cat > src/main.stet
  stet release
}

# Runs that program, and compares what it prints with standard input.
expect_printed() {
  out/main > printed
  diff - printed
}
