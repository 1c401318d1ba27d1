# The scripts here and in slow/ read this file in. It has no #! line, so it isn't run as a test.
#
# It makes the folder $work, which is removed when the script ends.
work=$(mktemp -d)
trap 'rm -rf "$work"' EXIT

# Builds the program in this file, as $program.
build() {
  program="$work/program"
  stet build "$1" -o "$program"
}
