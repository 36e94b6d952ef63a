#!/usr/bin/env bash
# Backs up and restores the built server's data, by the very commands that README.md shows.
. "$(dirname "$0")/built.sh"

identify() {
  start
  post /go-live ''
  post /identifications '{"specimen":"'"$1"'","name":"Apis cerana"}'
  stop
}

# Takes the statuses of E1, E2 and E3.
expect_specimens() {
  start
  expect "E1, E2 and E3" "$(status /specimens/E1) $(status /specimens/E2) $(status /specimens/E3)" "$*"
  stop
}

begin() {
  trial=$1
  mkdir "$top/$trial"
  cd "$top/$trial"
  cp "$project/backup.sh" .
}

begin "two backups on one day"
identify E1
works back_up backup-2027-01-06
identify E2
is_refused back_up backup-2027-01-06
works back_up backup-2027-01-06-b
identify E3
works restore backup-2027-01-06-b
expect_specimens 200 200 404
works restore backup-2027-01-06
expect_specimens 200 404 404
works restore backup-2027-01-06-b
expect_specimens 200 200 404
is_refused restore backup-1999-01-01
expect_specimens 200 200 404

begin "data is a link"
mkdir -p disk/catalog
ln -s "$PWD/disk/catalog" data
identify E1
works back_up backup-2027-01-06
identify E2
works restore backup-2027-01-06
expect_specimens 200 404 404
rm -r disk data
works restore backup-2027-01-06
expect_specimens 200 404 404
