#!/usr/bin/env bash
# Runs earlier builds and this one on the same data. It builds them from git's history, which takes
# minutes, so run it by hand after `stet build`.
PROGRAM=${PROGRAM:-$(realpath "$(dirname "$0")/../tmp/main")}
export PORT=${PORT:-8089}
URL=http://127.0.0.1:$PORT
helpers=$(realpath "$(dirname "$0")/../test/built.sh")
cd "$(mktemp -d)" || exit
. "$helpers"
trap '[ -z "$server" ] || stop KILL; rm -rf "$top"' EXIT

build() {
  git clone -q "$project" "$1"
  (cd "$1" && git checkout -q "$1" && stet build) > log 2>&1 || fail "$1 wasn't built: $(cat log)"
}

enter_history() {
  post /identifications '{"specimen":"ENT 1","name":"Apis mellifica","date":"1901-01-01"}'
}

# cite KIND SUBJECT DATE
cite() { call /citations --json '{"'$1'":"'"$2"'","date":"'$3'","with_holotypes":true}'; }

meaning() { echo '{"accepted_name":"Apis mellifica","chain":["Apis mellifica"],"holotypes":['"$1"']}'; }

# Takes the holotypes that mellifica's citation for 1950 has, then and now.
expect_holotypes() {
  expect "the citation" "$(cite name "Apis mellifica" 1950-01-01)" \
    '{"then":'"$(meaning "$1")"',"now":'"$(meaning "$2")"',"is_final":true}'
}

expect_shut_out() { if try_start "$1/tmp/main"; then fail "the build of $1 started"; fi; }

build 80134ec

for maker in "$PROGRAM" 80134ec/tmp/main; do
  for signal in TERM KILL; do
    trial="made by $maker, and ended by $signal"
    rm -rf data
    start "$maker"
    enter_history
    post /go-live ''
    if [ "$maker" = "$PROGRAM" ]; then expect_holotypes null null; else stop && start; fi
    stop $signal

    expect_shut_out 80134ec
    start
    expect_holotypes null null
    stop
  done
done

trial="a holotype from a batch that has no number"
rm -rf data
start 80134ec/tmp/main
enter_history
post /go-live ''
post /batches '{"records":[
  {"kind":"holotype","name":"Apis mellifica","specimen":"ENT 1","date":"1905-01-01"}]}'
stop
start
expect_holotypes '"ENT 1"' '"ENT 1"'
stop

echo "It passed."
