#!/bin/sh
# Checks how the project's pages are laid out. readme.sh runs their examples.
set -eu

cd "$(dirname "$0")/.."

# Links find this section by its title.
title="## What's proved and what's tested"
grep -A1 -Fx "$title" README.md | grep -q '^You can rely on the exit code' ||
  { echo "README.md has no line \"$title\" with its paragraph below"; exit 1; }
