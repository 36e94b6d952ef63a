#!/usr/bin/env bash
# Runs earlier builds and this one on the same data. It builds them from git's history, which takes
# minutes, so run it by hand after `stet build`.
PROGRAM=${PROGRAM:-$(realpath "$(dirname "$0")/../tmp/main")}
export PORT=${PORT:-8089}
URL=http://127.0.0.1:$PORT
helpers=$(realpath "$(dirname "$0")/../test/built.sh")
cd "$(mktemp -d)" || exit
. "$helpers"
trap '[ -z "$server" ] || stop KILL; rm -rf "$top"' EXIT

build() {
  git clone -q "$project" "$1"
  (cd "$1" && git checkout -q "$1" && stet build) > log 2>&1 || fail "$1 wasn't built: $(cat log)"
}

enter_history() {
  post /identifications '{"specimen":"ENT 1","name":"Apis mellifica","date":"1901-01-01"}'
}

# cite KIND SUBJECT DATE
cite() { call /citations --json '{"'$1'":"'"$2"'","date":"'$3'","with_holotypes":true}'; }

meaning() { echo '{"accepted_name":"Apis mellifica","chain":["Apis mellifica"],"holotypes":['"$1"']}'; }

# Takes the holotypes that mellifica's citation for 1950 has, then and now.
expect_holotypes() {
  expect "the citation" "$(cite name "Apis mellifica" 1950-01-01)" \
    '{"then":'"$(meaning "$1")"',"now":'"$(meaning "$2")"',"is_final":true}'
}

expect_shut_out() { if try_start "$1/tmp/main"; then fail "the build of $1 started"; fi; }

# These were each in use before `with_holotypes`, and dcade2f is the first that has it.
before_holotypes="ea65fb8 92136a9 2dabd3c a1b0adc 80134ec"
for commit in $before_holotypes dcade2f; do build $commit; done

for maker in "$PROGRAM" 80134ec/tmp/main; do
  for signal in TERM KILL; do
    trial="made by $maker, and ended by $signal"
    rm -rf data
    start "$maker"
    enter_history
    post /go-live ''
    if [ "$maker" = "$PROGRAM" ]; then expect_holotypes null null; else stop && start; fi
    stop $signal

    expect_shut_out 80134ec
    start
    expect_holotypes null null
    stop
  done
done

trial="a holotype from a batch that has no number"
rm -rf data
start 80134ec/tmp/main
enter_history
post /go-live ''
post /batches '{"records":[
  {"kind":"holotype","name":"Apis mellifica","specimen":"ENT 1","date":"1905-01-01"}]}'
stop
start
expect_holotypes '"ENT 1"' '"ENT 1"'
stop

histories() { call /specimens/ENT%201 && call /specimens/ENT%202 && call /names/Apis%20mellifica; }

# Whichever build made a folder, and however far it got, one start of this build shuts them all out,
# and loses nothing.
for maker in $before_holotypes dcade2f; do
  for stage in empty history live batch; do
    [[ $stage != batch || $maker = 80134ec || $maker = dcade2f ]] || continue
    for signal in TERM KILL; do
      trial="made by $maker as far as $stage, and ended by $signal"
      rm -rf data
      start $maker/tmp/main
      [ $stage = empty ] || enter_history
      [[ $stage = empty || $stage = history ]] || post /go-live ''
      [ $stage != batch ] || post /batches '{"records":[
        {"kind":"identification","specimen":"ENT 2","name":"Apis cerana","date":"1920-01-01"}]}'
      recorded=$(histories)
      stop $signal
      start
      stop $signal

      for commit in $before_holotypes; do expect_shut_out $commit; done
      start
      expect "the histories" "$(histories)" "$recorded"
      [[ $stage = empty || $stage = history ]] || expect_holotypes null null
      stop
    done
  done
done

# A build that can still start mustn't change a `then` either.
for maker in dcade2f/tmp/main "$PROGRAM"; do
  trial="made by $maker, with a late holotype from dcade2f"
  rm -rf data
  start "$maker"
  enter_history
  post /synonyms '{"name":"Apis cerifera","synonym_of":"Apis mellifica","date":"1930-01-01"}'
  post /go-live ''
  expect_holotypes null null
  stop
  start dcade2f/tmp/main
  post /batches '{"records":[
    {"kind":"identification","specimen":"ENT 2","name":"Apis mellifica","date":"1895-01-01"},
    {"kind":"holotype","name":"Apis mellifica","specimen":"ENT 2","date":"1905-01-01"}]}'
  stop
  start
  expect_holotypes null '"ENT 2"'
  while IFS='|' read -r kind subject date holotypes; do
    expect "$subject on $date" \
      "$(cite $kind "$subject" $date | grep -o '"holotypes":[^}]*' | cut -d: -f2 | paste -sd' ')" \
      "$holotypes"
  done << END
name|Apis cerifera|1950-01-01|[null,null] [null,"ENT 2"]
name|Apis mellifica|1900-01-01|["ENT 2"]
name|Apis mellifica|$(date -u +%F)|[null] ["ENT 2"]
specimen|ENT 2|1900-01-01|[null] ["ENT 2"]
specimen|ENT 2|1950-01-01|["ENT 2"] ["ENT 2"]
END
  stop
done

echo "It passed."
