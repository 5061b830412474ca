# What the scripts here share. They start in the project's folder and run side by side, so each one
# builds in a folder of its own.
set -eu

project=$PWD
work=$project/dist/test/$(basename "$0" .sh)
rm -rf "$work"
mkdir -p "$work"
cd "$work"

fail() {
  printf 'failed: %s\n' "$1" >&2
  exit 1
}

# expect_equal WHAT GOT WANTED
expect_equal() { [ "$2" = "$3" ] || fail "$1: got '$2', and wanted '$3'"; }

# expect_line WHAT PATTERN, of the standard input.
expect_line() { grep -q -e "$2" || fail "$1: no line matches '$2'"; }

# expect_same WHAT FILE, of the standard input. It shows the lines that differ.
expect_same() { diff -u "$2" - >&2 || fail "$1"; }

# Releases the library into c/. A plain build would skip the proofs.
release_library() {
  (cd "$project" && stet release tunnel.stet --lib c --no-tests -o "$work/c") > release.txt 2>&1 ||
    fail "the library wasn't released: $(cat release.txt)"
}

# compile SOURCE, which makes ./trainer from trainer.c.
compile() {
  cc -O2 -Wall -Wextra -Werror -iquote c "$1" c/libtunnel.a -pthread -o "$(basename "$1" .c)" ||
    fail "$1 didn't compile"
}

# Runs the trainer, and keeps what it prints. `drill gap 4` writes gap_4.txt.
drill() { ./trainer "$@" > "$1${2:+_$2}.txt" || fail "'trainer $*' exited with $?"; }

# carts FILE VERDICTS, which prints the ids of the carts that have one of them.
carts() { sed -En "s/^cart ([0-9]+): ($2),.*/\1/p" "$1"; }
spoiled='crack_risk|overfired|underfired'

# Prints a drill without its alarms and margins.
without_alarms() { grep -v -e '^alarm' -e '^    margin' "$1"; }
