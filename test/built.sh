# What the shell scripts share. Each begins in an empty folder, with the built server's path in
# PROGRAM and its address in URL, and reads this file with `.`.
set -eu

project=$(cd "$(dirname "${BASH_SOURCE[0]}")/.." && pwd)
top=$PWD
server=
trap '[ -z "$server" ] || stop KILL' EXIT

fail() {
  echo "${trial:+$trial: }$*" >&2
  exit 1
}

# expect WHAT FOUND WANTED
expect() { [ "$2" = "$3" ] || fail "$1: wanted $3, but got $2"; }

# Starts PROGRAM, or another build, and logs in. It returns 1 if the server exits instead.
try_start() {
  : > "$top/log"
  ADMIN_NAME=root ADMIN_PASSWORD='a long password' "${1:-$PROGRAM}" >> "$top/log" 2>&1 &
  server=$!
  local deadline=$((SECONDS + 120))
  until grep -q '^ready' "$top/log"; do
    if ! kill -0 "$server" 2> /dev/null; then server=; return 1; fi
    [ "$SECONDS" -lt "$deadline" ] || fail "the server neither started nor exited"
    sleep 0.05
  done

  token=$(curl -sS "$URL/login" --json '{"name":"root","password":"a long password"}' |
    sed 's/.*"token":"\([^"]*\)".*/\1/')
}

start() { try_start "$@" || fail "the server didn't start: $(cat "$top/log")"; }

stop() {
  kill -s "${1:-TERM}" "$server"
  wait "$server" 2> /dev/null || [ "${1:-}" = KILL ] || fail "the server didn't stop cleanly"
  server=
}

# call PATH [CURL'S OPTIONS] prints the reply's body, and `status` prints its status.
call() { curl -sS -H "Authorization: Bearer $token" "$URL$1" "${@:2}"; }
status() { call "$@" -o /dev/null -w '%{http_code}'; }

# post PATH BODY, which has to be accepted.
post() { [[ $(status "$1" --json "$2") = 20? ]] || fail "$1 refused $2"; }

# ## README.md's own commands

# Prints the Nth block of commands under "Backing up", with NAME as the backup's name.
readme_steps() {
  awk -v wanted="$1" '
    /^#/ { inside = ($0 == "## Backing up") }
    { is_code = /^    /; if (inside && is_code && !was_code) block++; was_code = is_code }
    inside && is_code && block == wanted { gsub(/backup-2027-01-06/, "\"$NAME\""); print }
  ' "$project/README.md"
}

backup_steps=$(readme_steps 1)
restore_steps=$(readme_steps 2)
[[ $backup_steps = *NAME* && $restore_steps = *NAME* ]] || fail "README.md's steps weren't found"

# As when they're pasted into a shell, a line that fails doesn't stop the next.
back_up() { NAME=$1 /bin/sh -c "$backup_steps" > "$top/said" 2> "$top/complaint"; }
restore() { NAME=$1 /bin/sh -c "$restore_steps" > "$top/said" 2> "$top/complaint"; }

works() { "$@" || fail "$* failed: $(cat "$top/complaint")"; }

is_refused() {
  if "$@"; then fail "$* wasn't refused"; fi
  [ -s "$top/complaint" ] || fail "$* failed without a message"
}
