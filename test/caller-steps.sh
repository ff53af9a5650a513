# What test/release.sh and slow/callers.sh share. They source it from the project's top, and it has
# no #! line so that it isn't run as a test.

package=$PWD
folder=$(mktemp -d)
trap 'rm -rf "$folder"' EXIT

# Prints README.md's first block of this kind, which is `stet` or `text`.
first_block() {
  awk -v fence='```'"$1" '$0 == fence { inside = 1; next } inside && /^```/ { exit } inside' \
    "$package/README.md"
}

# Prints what README.md says that its first example does, with the line that Console.print adds.
first_report() {
  first_block text
  echo
}

# Releases the program on standard input under this name, and checks that it prints
# $folder/expected. Each program gets a new project, so that it has no proofs that another one saved.
release() (
  stet new "$folder/$1" tool empty
  cd "$folder/$1"
  stet add "$package" local/lendlock
  cat > src/main.stet
  stet release
  out/main > "$folder/printed"
  diff "$folder/expected" "$folder/printed"
)
