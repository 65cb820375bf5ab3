#!/bin/sh
# Tests the output and exit codes of the built program, $PROGRAM. It runs in an empty folder.
set -eu
unset VISUAL EDITOR

# Runs a command, saves what it prints in the files out and err, and checks its exit code.
expect_exit() {
  expected_code=$1
  shift
  code=0
  "$@" > out 2> err || code=$?
  if [ "$code" != "$expected_code" ]; then
    echo "$*: expected exit code $expected_code, but got $code: $(cat err)"
    exit 1
  fi
}

expect_text() {
  grep -qF -- "$2" "$1" || { echo "expected '$2' in $1, but got: $(cat "$1")"; exit 1; }
}

cat > safe <<'END'
separation 50
spectators lawn -500,0 500,0
crowd lawn -500,0 500,0 0,-500
rack A at 0,300 caliber 3 bearing 0 angle 10
END
expect_exit 0 "$PROGRAM" safe
grep '^[^#]' out | diff safe -
expect_text out 'Every rack passes'

{ cat safe; echo 'rack B at 0,900 caliber 6 bearing 0 angle 16'; } > steep
expect_exit 1 "$PROGRAM" steep
expect_text err 'angle 16 is over the maximum of 15'

expect_exit 0 "$PROGRAM" --tilt steep
expect_text out 'rack B at 0,900 caliber 6 bearing 0 angle 15'
expect_text out 'tilted from 16'

# An editor that changes nothing ends the run.
expect_exit 1 env EDITOR=true "$PROGRAM" steep
test ! -s out

cat > editor <<'END'
echo "the editor's screen"
sed 's/angle 16$/angle 15/' "$1" > edited
cat edited > "$1"
END
mkdir drafts
expect_exit 0 env EDITOR='sh editor' TMPDIR="$PWD/drafts" "$PROGRAM" steep
expect_text out 'rack B at 0,900 caliber 6 bearing 0 angle 15'
rmdir drafts  # This fails if a draft was left behind.

without_terminal() {
  python3 -c 'import subprocess, sys; sys.exit(subprocess.call(sys.argv[1:], start_new_session=True))' \
    env "$@" "$PROGRAM" steep
}

# With no terminal, what the editor prints goes to standard error, and not into the layout.
for setting in 'EDITOR=sh editor' 'VISUAL=echo starting; sh editor'; do
  expect_exit 0 without_terminal VISUAL= "$setting"
  mv out final
  mv err screen
  expect_exit 0 "$PROGRAM" final
  expect_text screen "the editor's screen"
done

# At a terminal, the editor's screen stays out of a redirected layout.
python3 -c 'import pty, sys; pty.spawn(sys.argv[1:])' \
  sh -c 'EDITOR="sh editor" "$PROGRAM" steep > final' < /dev/null > screen
expect_text screen "the editor's screen"
expect_exit 0 "$PROGRAM" final

# A layout that couldn't be written isn't reported as a success.
if [ -w /dev/full ]; then
  expect_exit 3 sh -c '"$PROGRAM" safe > /dev/full'
  expect_text err 'the output is incomplete'

  # The corrections that went into it aren't lost.
  expect_exit 3 sh -c 'EDITOR="sh editor" "$PROGRAM" steep > /dev/full'
  expect_text err 'rack B at 0,900 caliber 6 bearing 0 angle 15'
fi

expect_exit 2 "$PROGRAM" missing
expect_text err 'no such file or folder'

expect_exit 0 "$PROGRAM" --help
expect_text out usage
