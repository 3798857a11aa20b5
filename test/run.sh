#!/bin/sh
# Tests the output and exit codes of the built program, $PROGRAM. It runs in an empty folder.
set -eu

# Runs a command, saves what it prints in the files out and err, and checks its exit code.
expect_exit() {
  expected_code=$1
  shift
  code=0
  "$@" > out 2> err || code=$?
  if [ "$code" != "$expected_code" ]; then
    echo "$*: expected exit code $expected_code, but got $code: $(cat err)"
    exit 1
  fi
}

expect_text() {
  grep -qF -- "$2" "$1" || { echo "expected '$2' in $1, but got: $(cat "$1")"; exit 1; }
}

echo '{"greeting": "hello"}' > answers
mkdir -p t/bin
printf '#!/bin/sh\necho {{greeting}}\n' > t/bin/run
chmod 755 t/bin/run
head -c 3000000 /dev/urandom > t/logo.png

expect_exit 0 "$PROGRAM" t answers app
[ "$(app/bin/run)" = hello ]
cmp t/logo.png app/logo.png

expect_exit 1 "$PROGRAM" t answers app
expect_text err 'app: it already exists'

# Modes don't depend on the umask, and a name that isn't UTF-8 keeps its bytes.
latin1=$(printf 'caf\351')
echo menu > "t/$latin1-{{greeting}}"
ln -s "$latin1-{{greeting}}" t/link
(umask 077 && expect_exit 0 "$PROGRAM" t answers masked)
[ "$(stat -c %a masked/bin/run)" = 755 ]
cmp masked/link "masked/$latin1-hello"

# The top folder is never more open than the template's, even with no umask.
for modes in 775:775 744:700 740:700 751:750 1777:755; do
  chmod "${modes%:*}" t
  (umask 0 && expect_exit 0 "$PROGRAM" t answers "top-$modes")
  [ "$(stat -c %a "top-$modes")" = "${modes#*:}" ]
done

# A .git of any kind is left out, and its folder is still made.
mkdir t/piped t/linked
mkfifo t/piped/.git
ln -s /etc t/linked/.git
expect_exit 0 "$PROGRAM" t answers bare
[ "$(find bare/piped bare/linked)" = "$(printf 'bare/piped\nbare/linked')" ]

# A named pipe is refused without being opened, which would hang.
mkfifo t/pipe
expect_exit 1 "$PROGRAM" t answers other
expect_text err "pipe: isn't a file"
[ ! -e other ]

expect_exit 0 "$PROGRAM" --help
expect_text out usage
