// What `{dir**}/` does.
import server/scenarios { CommandResult }
import ./helpers { findings_of, summary }
import ./main { broken, expect_run }
import ./report

const sources = "s/\n \{dir**}/\n  \{x}.c\n"
const mirror = sources + "t/\n \{dir**}/\n  \{x}.t\n"

fn lines(layout: Str, paths: Str) -> List<Text> { findings_of(layout, paths).map(report.line) }

test "a path is captured from the line's own folder" {
  expect lines("s/\n \{dir**}/\n  a", "s/d/a s/d/e/") == [
    "s/a: missing: expected a file (line 3, dir=.)",
    "s/d/e/a: missing: expected a file (line 3, dir=d/e)",
  ]
}

test "an absent folder is checked as an empty one, and is never missing itself" {
  expect summary(mirror, "s/d/e/ t/") == ""
  expect summary(mirror, "s/d/e/a.c {each("t/", "t/d/", "t/d/e/")}") == "missing t/d/e/a.t"
}

test "a mirror enters no other folder, and no link" {
  expect summary(mirror, "s/d/ t/d/e/! t/f/x") == "extra t/d/e/, extra t/f/"
  expect summary("{mirror}  ...", "s/d/ t/d/e/! t/x") == ""
  expect summary(mirror, "s/d/e/a.c t/d@") == "wrong_type t/d"
}

test "a name is only asked for, and only met, at the path where it was captured" {
  folders: List<Text> = ["", "d/", "e/", "dd/", "d/d/", "d/e/", "e/d/"]
  (captured, tested) = (each(folders), each(folders))
  empty = folders.map(folder => "s/{folder} t/{folder}").join(" ")
  found = summary(mirror + "  ...", "{empty} s/{captured}a.c t/{tested}a.t")
  expect found == if captured == tested { "" } else { "missing t/{captured}a.t" }
}

test "a path is plain text" {
  expect summary(mirror, "s/*/a.c t/d/a.t") == "missing t/*/a.t, extra t/d/"
}

test "a mirror finds an ignored folder" {
  expect summary("{mirror} ignore d/ e/", "s/d/a.c t/d/x t/e/") == "missing t/d/a.t, extra t/d/x"
}

test "a mirror's except lifts every path through such a folder, and never its own" {
  layout = sources + "t/\n \{dir**}/ except v/ .*\n  \{x}.t"
  expect summary(layout, "s/a.c s/v/a.c s/d/v/e/a.c t/d/v/") == "missing t/a.t, extra t/d/v/"
}

test "under a name, a mirror goes to that name's paths, and allows only the way there" {
  layout = sources + "t/\n \{x}/\n  \{dir**}/ except v\n   ok"
  expect summary(layout, "s/d/e/a.c s/f/b.c t/a/d/e/ok t/b/f/ok") == ""
  expect summary(layout, "s/d/e/a.c s/f/v/a.c t/a/ok t/a/d/ok t/a/f/")
    == "missing t/a/d/e/ok, extra t/a/d/ok, extra t/a/f/, extra t/a/ok"
}

test "what a mirror captures stays with its path too" {
  layout = "{sources}t/\n \{dir**}/\n  \{y}.t\nu/\n \{dir**}/\n  \{y}.u"
  expect summary(layout, "s/d/ t/d/a.t u/a.u") == "extra u/a.u, missing u/d/a.u"
}

test "the first line with a path can be a ban, and a later one can't" {
  layout = "s/\n \{dir**}/\n  k forbidden\nt/\n \{dir**}/\n  k forbidden"
  expect summary(layout, "s/d/x t/d/k t/d/x t/e/k")
    == "extra s/d/, forbidden t/d/k, extra t/d/x, extra t/e/"
}

test "a folder that breaks no rule is only a near miss if the absent one lacks something" {
  expect summary(mirror, "s/utils/ t/utlis/") == "extra t/utlis/, near_miss t/utlis/"
  expect summary("{mirror}  ...", "s/utils/ t/utlis/") == ""
  expect summary("{mirror}  ...", "s/utils/d/a.c t/utlis/")
    == "missing t/utils/d/a.t, near_miss t/utlis/"
}

test "a folder at its own path isn't a near miss for another, whichever line lists it" {
  tree = "s/util/ s/utils/a.c t/util/"
  expect summary(mirror, tree) == "missing t/utils/a.t"
  expect summary("{mirror}t/\n \{dir**}/ except util\n  *.t", tree)
    == "extra t/util/, missing t/utils/a.t"
}

test "a mirror reaches the bottom of 2,000 levels" {
  bottom = "d/".repeat(2000)
  expect summary(mirror, "s/{bottom}a.c t/{each("", bottom)}") == "missing t/{bottom}a.t"
}

test "an unreadable folder only casts doubt in and below its own mirror" {
  expect summary(mirror, "s/d/! s/e/ t/d/a.t t/d/f/x t/d/junk t/dd/ t/e/a.t t/e/f/")
    == `unreadable s/d/, extra t/d/junk, unknown_values t/d/{dir**}/, unknown_values t/d/{x}.t, `
      + "extra t/dd/, extra t/e/a.t, extra t/e/f/"
}

test "nothing in a mirror is extra if the first line's own folder is unreadable" {
  expect lines(mirror, "s/! t/a.t t/d/a.t") == [
    "s/: unchecked: can't read this folder: access is denied",
    `t/{dir**}/: unchecked: not every {dir} could be read (line 5)`,
  ]
}

test "the doubt reaches the paths below that another match captured" {
  layout = mirror.replace("s/", "s*/")
  found = findings_of(layout, "s1/d/! s2/d/e/b.c t/d/e/unread.t t/d/e/f/")
  violations = found.filter(each => each.severity() == :violation)
  expect violations.map(each => copy each.path) == ["t/d/e/b.t"]
}

test "an unreadable folder of a mirror is unchecked, and nothing in it is missing" {
  expect summary(mirror, "s/d/e/a.c s/f/a.c t/d/!") == "unreadable t/d/, missing t/f/a.t"
}

test "the doubt passes on to what a mirror would have captured" {
  layout = "{sources}t/\n \{dir**}/\n  \{y}.t\n\{y}.u"
  expect summary(layout, "s/d/! t/d/e/a.t a.u")
    == `unreadable s/d/, unknown_values t/d/{dir**}/, unknown_values {y}.u`
}

test "a file that may be in a mirrored folder's place leaves a choice unchecked" {
  layout = sources + "t/\n ...\n one of\n  \{dir**}/\n   a\n  b optional"
  expect summary(layout.replace("s/", "s*/"), "s1/! s2/ t/d")
    == `unreadable s1/, unknown_values t/{dir**}/`
}

// The rest run the real main, and expect all that it prints.

const tested_modules = `
  src/
    {dir**}/
      {unit}.py
  tests/
    {dir**}/
      test_{unit}.py
  `

test "a mirror keeps each name at its own path" with scenarios {
  files = `
    src/app.py src/db/pool.py src/net/http/client.py src/net/http/server.py tests/test_pool.py
    tests/db/test_app.py tests/legacy/deep/test_gone.py
    `
  lines = `
    tests/db/test_app.py: extra: no line allows this file
    tests/db/test_pool.py: missing: expected a file (line 6, dir=db, unit=pool)
    tests/legacy/: extra: no line allows this folder
    tests/net/http/test_client.py: missing: expected a file (line 6, dir=net/http, unit=client)
    tests/net/http/test_server.py: missing: expected a file (line 6, dir=net/http, unit=server)
    tests/test_app.py: missing: expected a file (line 6, dir=., unit=app)
    tests/test_pool.py: extra: no line allows this file
    `
  expect_run(tested_modules, files, broken("7 violations", lines))
}

test "a mirror's folder can be misspelled, or of the wrong kind" with scenarios {
  files = `
    src/core/utils/text.py src/net/dns.py src/net/http/client.py tests/core/utlis/test_text.py
    tests/net
    `
  lines = `
    tests/core/utils/test_text.py: missing: expected a file (line 6, dir=core/utils, unit=text)
    tests/core/utlis/: extra: no line allows this folder
    tests/core/utlis/: near miss: close to utils/ (line 5, dir=core/utils)
    tests/net: wrong type: expected a folder, found a file (line 5, dir=net)
    `
  expect_run(tested_modules, files, broken("3 violations", lines))
}

test "a mirror and a ban pass a tree that fits" with scenarios {
  layout = `
    ignore .git/
    src/
      {dir**}/ except vendor/
        __init__.py
        {unit}.py except __init__.py
      vendor/ optional
    tests/
      {dir**}/
        test_{unit}.py
    docs/
    **/
      *.pem any forbidden
    `
  files = `
    .git/k.pem docs/a/b.md src/__init__.py src/app.py src/net/__init__.py src/net/http/__init__.py
    src/net/http/client.py src/bare/__init__.py src/vendor/x/six.txt tests/test_app.py
    tests/net/http/test_client.py
    `
  expect_run(layout, files, CommandResult {})
}

test "each match has its own mirror, and a later line gets all the names" with scenarios {
  layout = `
    apps/
      {app}/
        src/
          {dir**}/
            {unit}.py
        tests/
          {dir**}/
            test_{unit}.py
    docs/
      {unit}.md
    `
  files = `
    apps/shop/src/db/cart.py apps/shop/tests/db/test_cart.py apps/blog/src/db/post.py
    apps/blog/src/web/feed/atom.py apps/blog/tests/db/test_post.py docs/cart.md docs/post.md
    `
  lines = `
    apps/blog/tests/web/feed/test_atom.py: missing: expected a file (line 8, app=blog, dir=web/feed, unit=atom)
    docs/atom.md: missing: expected a file (line 10, unit=atom)
    `
  expect_run(layout, files, broken("2 violations", lines))
}
