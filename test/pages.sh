#!/bin/sh
# Checks how the project's pages are laid out. readme.sh runs their examples.
set -eu

cd "$(dirname "$0")/.."

# Rewrapping a page can run a heading, a list, a table or an example into the text beside it.
awk '
  function expect(holds, rule) {
    if (!holds) { print FILENAME ":" FNR ": " rule; failed = 1 }
  }

  function kind_of(line) {
    if (line == "") return "blank"
    if (line ~ /^```/) return "fence"
    if (line ~ /^#/) return "heading"
    if (line ~ /^\|/) return "table"
    if (line ~ /^(- |[0-9]+\. |  )/) return "list"
    return "text"
  }

  # A sentence begins with a capital, or with the name of the program or of a file.
  function begins_sentence(line) {
    sub(/^(- |1\. )/, "", line)
    return line ~ /^(\*\*)?[A-Z]/ || line ~ /^(`|layout-check |[a-z]+\/)/
  }

  FNR == 1 { above = "blank"; in_example = 0 }

  in_example {
    if (/```/) {
      expect($0 == "```", "an example ends with its fence alone on a line")
      in_example = 0
    }
    next
  }

  { kind = kind_of($0) }

  kind == "heading" {
    expect(/^#+ [^.:;!?]+$/ && NF <= 7, "a heading is a title alone, of at most six words")
  }
  last_written == "heading" && kind ~ /text|list/ {
    expect(begins_sentence($0), "the text under a heading begins with a whole sentence")
  }

  kind == "fence" {
    expect(/^```(sh|text|layout|layout [^ ]+\.layout)$/, "an example begins with its fence alone")
    in_example = 1
  }
  kind == "table" { expect(/\|$/ && !/\| \|/, "a row of a table has nothing after it") }
  kind ~ /text|list/ {
    expect(!/```| #+ |[.:](\*\*)? (-|[0-9]+\.|\|) /,
      "a heading, an item, a table or an example begins on a line of its own")
  }

  kind ~ /heading|fence/ { expect(above == "blank", "a blank line comes before this " kind) }
  above ~ /list|table|fence/ {
    expect(kind == above || kind == "blank", "a blank line comes after the " above " above")
  }

  { above = kind }
  kind != "blank" { last_written = kind }

  END { exit failed }' README.md NOTES.md AGENTS.md

# Links find this section by its title.
title="## What's proved and what's tested"
grep -A1 -Fx "$title" README.md | grep -q '^You can rely on the exit code' ||
  { echo "README.md has no line \"$title\" with its paragraph below"; exit 1; }
