# What the scripts for large trees share. Each run takes a few seconds at most, so the limits only
# catch work that grows too fast.
set -eu
export LC_ALL=C
trap 'rm -rf tree' EXIT
seconds=20

# expect LAYOUT VIOLATIONS NEAR_MISSES [OPTION...]
# Checks tree/ against a layout in printf's notation, with few file descriptors. It expects the exit
# code and the totals for that many violations, and that many near misses. Its report is in out.
expect() {
  printf "$1" > layout
  case $2 in
    0) wanted="exit code 0, '', $3 near misses" ;;
    1) wanted="exit code 1, 'layout-check: 1 violation', $3 near misses" ;;
    *) wanted="exit code 1, 'layout-check: $2 violations', $3 near misses" ;;
  esac

  shift 3
  code=0
  (ulimit -n 256 && exec timeout "$seconds" "$PROGRAM" "$@" layout tree) > out 2> err || code=$?
  hints=$(grep -c ': near miss: ' out) || true
  found="exit code $code, '$(tr -d , < err)', $hints near misses"
  [ "$found" = "$wanted" ] || { cat layout; echo "expected $wanted, but got $found"; exit 1; }
}

# Prints that many names of one style. Another seed gives other names.
names() {
  awk -v style="$1" -v count="$2" -v seed="$3" '
    function pick(n) { state = state * 48271 % 2147483647; return int(state / 7) % n }
    function hex(n,  text) { while (n--) text = text sprintf("%x", pick(16)); return text }
    function chinese(n,  text) {
      while (n--) text = text sprintf("%c%c%c", 229 + pick(5), 128 + pick(64), 128 + pick(64))
      return text
    }
    BEGIN {
      state = seed
      for (i = 0; i < count; i++) {
        if (style == "uuid") print hex(8) "-" hex(4) "-" hex(4) "-" hex(4) "-" hex(12)
        if (style == "numbered") printf "%03d%09d\n", 111 * (seed - 1), i
        if (style == "chinese") print chinese(8)
      }
    }'
}

# Makes a folder under tree/ with a file for each line of the input, which is & in the name.
files() {
  mkdir -p "tree/$1"
  sed "s|.*|tree/$1/$2|" | xargs touch
}

# The same, with folders.
folders() {
  mkdir -p "tree/$1"
  sed "s|.*|tree/$1/$2|" | xargs mkdir
}
