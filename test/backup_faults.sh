#!/usr/bin/env bash
# Each of README.md's steps for backing up and restoring does its whole job, or fails with a message
# and changes nothing. This tries them on each layout of the data, and fails each of their commands.
. "$(dirname "$0")/built.sh"

# The data at two moments.
for moment in earlier later; do
  start
  post /go-live ''
  post /identifications '{"specimen":"'$moment'","name":"Apis cerana"}'
  stop
  cp -a data $moment
done

# What a reader finds in a folder, and all that's under this one, with links as links.
contents() { (cd -- "$1" && find -L . -type f -printf '%m ' -exec cksum {} \; | sort); }
everything() { find . -printf '%p %y %m %l\n' -type f -exec cksum {} + | sort; }

earlier=$(contents earlier)
later=$(contents later)

# Begins in a new folder with the backup `first`, and the later data, which is really in $real.
lay_out() {
  cd "$top"
  rm -rf site
  mkdir -p "site/other disk"
  cd site
  cp "$project/backup.sh" .
  cp -a ../earlier first
  unset DATA
  real="other disk/catalog"
  case $1 in
    folder) real=data ;;
    link) ln -s "$PWD/$real" data ;;
    two-links) ln -s catalog "other disk/current" && ln -s "other disk/current/" data ;;
    setting) export DATA=$real/ ;;
  esac

  cp -a ../later "$real"
}

expect_backed_up() {
  expect "the backup" "$(contents "$1" | grep -v SHA256SUMS)" "$later"
  expect "the links in the backup" "$(find "./$1" -type l -o -type f -links +1)" ""
  expect "the live data" "$(contents "${DATA:-data}")" "$later"
  expect "the other backup" "$(contents first)" "$earlier"
}

# Prints how many folders hold just these contents.
count_copies() {
  find . -type d | while read -r folder; do [ "$(contents "$folder")" != "$1" ] || echo; done | wc -l
}

expect_restored() {
  expect "the live data" "$(contents "${DATA:-data}")" "$earlier"
  expect "the data on its own disk" "$(contents "$real")" "$earlier"
  expect "the backup" "$(contents first)" "$earlier"
  expect "copies of the replaced data" "$(count_copies "$later")" "${1:-1}"
}

changes_nothing() {
  local before=$(everything)
  is_refused "$@"
  expect "the files after $*" "$(everything)" "$before"
}

# These stand in for the usual commands. The one that's run as number FAULT_AT fails, or else does
# its work as the step is told to stop.
mkdir faulty
for command in chmod cp mv ln mkdir mktemp realpath sha256sum sync tar; do
  cat > faulty/$command << END
#!/bin/sh
echo >> "$top/calls"
if [ "\$(wc -l < "$top/calls")" = "\$FAULT_AT" ]; then
  [ "\$FAULT" = signal ] || { echo "$command: Input/output error" >&2; exit 1; }
  kill \$PPID
fi
exec $(command -v $command) "\$@"
END
  chmod +x faulty/$command
done

# with_each_fault LAYOUT STEP NAME CHECK..., where CHECK says that the whole job was done.
with_each_fault() {
  for fault in failure signal; do
    for ((at = 1; ; at++)); do
      trial="$1, with a $fault at command $at of $2"
      lay_out "$1"
      before=$(everything)
      : > "$top/calls"
      if FAULT=$fault FAULT_AT=$at PATH=$top/faulty:$PATH "$2" "$3"; then
        "${@:4}"
      else
        [ -s "$top/complaint" ] || fail "there was no message"
        expect "the files" "$(everything)" "$before"
      fi

      [ "$(wc -l < "$top/calls")" -ge $at ] || break
    done
  done
}

for layout in folder link two-links setting; do
  trial="$layout, again and again"
  lay_out $layout
  for name in second "with a space" -n "other disk/third/"; do
    works back_up "$name"
    expect_backed_up "$name"
    changes_nothing back_up "$name"
  done

  lay_out $layout
  for times in 1 2 3 4; do
    works restore first
    expect_restored
    expect "copies of the earlier data" "$(count_copies "$earlier")" $((times + 1))
  done

  trial="$layout, with the live data gone"
  lay_out $layout
  rm -r "$real"
  changes_nothing back_up second
  works restore first/
  expect_restored 0

  trial="$layout, with a read-only backup, and undoing its restore"
  lay_out $layout
  chmod u-w first/*
  works restore first
  chmod u+w first/*
  expect_restored
  works restore "$real.replaced-1"
  expect "the live data" "$(contents "$real")" "$later"

  trial="$layout, with a wrong name"
  lay_out $layout
  mkdir empty "$real/inner"
  touch file
  ln -s nowhere dangling
  ln -s "$real" only-a-link
  for name in "" . empty file dangling only-a-link "$real" "$real/inner/new" first/new no/such; do
    changes_nothing back_up "$name"
    changes_nothing restore "$name"
  done

  trial="$layout, with a backup that's damaged afterwards"
  for damage in "truncate -s 100" rm; do
    lay_out $layout
    works back_up second
    $damage second/state.1
    changes_nothing restore second
  done

  trial="$layout, with the server running"
  lay_out $layout
  start
  changes_nothing back_up second
  changes_nothing restore first
  stop KILL
  works back_up second
  works restore first
  expect "the live data" "$(contents "$real")" "$earlier"

  with_each_fault $layout back_up second expect_backed_up second
  with_each_fault $layout restore first expect_restored
done
