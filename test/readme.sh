#!/usr/bin/env bash
# Runs README.md's examples on the built server, and compares what they print with what it shows.
. "$(dirname "$0")/built.sh"

# The code from logging in up to the list of routes. A line that begins with a brace is a reply.
examples=$(sed -n '/^    url=/,/^## Routes/s/^    //p' "$project/README.md")
commands=$(grep -v '^{' <<< "$examples" | sed "s|^url=.*|url=$URL|")
shown=$(grep '^{' <<< "$examples")

start

# It doesn't show a record's date, or the empty reply to going live.
printed=$(/bin/sh -ec "$commands" | grep -Ev '^(\{"date":"[0-9-]+"\})?$')
expect "README.md's examples" "$printed" "$shown"
stop
