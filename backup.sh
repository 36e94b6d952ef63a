#!/bin/sh
# Backs up the server's data, or restores it, as README.md describes. Each copy is made under a
# temporary name, and is renamed only once it's whole and on the disk.
set -eu

sums=SHA256SUMS
copy=

fail() {
  echo "$0: $*" >&2
  exit 1
}

trap '[ -z "$copy" ] || rm -rf "$copy"' EXIT
trap 'fail "interrupted, and nothing was changed"' HUP INT TERM

has_catalog() { [ -f "$1/state.0" ] && [ -f "$1/state.1" ]; }

check_stopped() {
  for open_file in /proc/[0-9]*/fd/*; do
    if [ "$open_file" -ef "$live/state.0" ]; then fail "$live is in use, so stop the server"; fi
  done
}

check_not_nested() {
  above=$1
  while [ -n "$above" ]; do
    above=${above%/*}
    if has_catalog "$above"; then fail "a backup can't be inside $above, which holds a catalog"; fi
  done
}

# Copies the folder $1, and whatever its links lead to, to a new folder beside $2, named in $copy.
copy_beside() {
  copy=$(mktemp -d "$2.unfinished-XXXXXX") || fail "couldn't make a folder beside $2"
  cp -RLpT "$1" "$copy" || fail "couldn't copy $1"
}

# From here on there are only renames, which mustn't be left half done.
finish_copy() {
  sync "$copy"/* "$copy" || fail "couldn't write the copy to the disk"
  trap '' HUP INT TERM
}

# If the new name can't be written to the disk, this takes it back.
rename() {
  mv -T "$1" "$2" || return
  sync "${2%/*}/" || { mv -T "$2" "$1"; return 1; }
}

save() {
  has_catalog "$live" || fail "there's no catalog in $live"
  if [ -e "$backup" ] || [ -L "${name%/}" ]; then fail "$name exists, so choose another name"; fi

  copy_beside "$live" "$backup"
  (cd "$live" && sha256sum state.*) > "$copy/$sums" || fail "couldn't save the checksums"
  finish_copy
  rename "$copy" "$backup" || fail "couldn't make $name"
  echo "Backed up $live as $name."
}

restore() {
  has_catalog "$backup" || fail "there's no backup in $name"
  if [ "$backup/state.0" -ef "$live/state.0" ]; then fail "$name is the live data itself"; fi
  if [ -e "$live" ] && [ ! -d "$live" ]; then fail "$live isn't a folder"; fi

  copy_beside "$backup" "$live"
  chmod -R u+w "$copy" || fail "couldn't make the copy writable"

  # Data that a restore replaced has no checksums, and nor has a folder that was copied by hand.
  if [ -e "$copy/$sums" ]; then
    (cd "$copy" && sha256sum --check --strict --quiet $sums && rm $sums) || fail "$name is damaged"
  fi

  finish_copy
  kept=
  if [ -e "$live" ]; then
    number=1
    while [ -e "$live.replaced-$number" ]; do number=$((number + 1)); done
    kept=$live.replaced-$number
    rename "$live" "$kept" || fail "couldn't move $live aside"
  fi

  if ! rename "$copy" "$live"; then
    [ -z "$kept" ] || mv -T "$kept" "$live" || fail "move $kept back to $live by hand"
    fail "couldn't put the copy in $live"
  fi

  echo "Restored $name.${kept:+ The data that it replaced is in $kept.}"
}

case $#:${1:-} in
  2:save | 2:restore) name=$2 ;;
  *) fail "give it either \`save NAME\` or \`restore NAME\`" ;;
esac

# These follow every link, so a link to the data stays, and the data stays on its own disk.
live=$(realpath -- "${DATA:-data}") || fail "couldn't find where ${DATA:-data} leads"
backup=$(realpath -- "$name") || fail "couldn't find where $name leads"
check_not_nested "$backup"
check_stopped
"$1"
