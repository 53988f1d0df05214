import server/scenarios
import ./helpers { findings_of, summary }
import ./main { broken, expect_run }
import ./report
import ./samples { Batch }

const ban = "**/\n *.pem any forbidden\n"

fn with_ban(layout: Str) -> Text { each("{ban}{layout}", "{layout}\n{ban}") }

test "a ban allows nothing" {
  expect summary(ban, "a d/a") == "extra a, extra d/"
  expect summary("d/\n **/\n  x forbidden", "d/a d/e/a") == "extra d/a, extra d/e/"
}

test "a ban searches folders that are extra, forbidden or free" {
  layout = with_ban("free/\nold/ forbidden")
  expect summary(layout, "free/d/a.pem free/x old/a.pem@")
    == "forbidden free/d/a.pem, forbidden old/, forbidden old/a.pem"
  expect summary(ban, "a.pem/b.pem d/c.pem")
    == "forbidden a.pem/, forbidden a.pem/b.pem, extra d/, forbidden d/c.pem"
}

test "what a ban forbids isn't also left over, whichever line lists its folder" {
  layout = with_ban(each("d/\n *.c", "*/\n *.c", "d/\n *.pem/", "**/\n *.c"))
  expect summary(layout, "d/a.pem d/x") == "forbidden d/a.pem, extra d/x"
}

test "what a ban forbids still breaks the other lines that name it" {
  expect summary("d/\n a.pem/\n{ban}", "d/a.pem") == "wrong_type d/a.pem, forbidden d/a.pem"
  expect summary(with_ban("d/\n a.* forbidden"), "d/a.pem")
    == "forbidden d/a.pem, forbidden d/a.pem"
}

test "any other line makes it an ordinary **" {
  expect summary("...\n{ban} {each("y optional", "one of\n  y forbidden")}", "d/x") == "extra d/x"
  expect summary("{ban} ignore y\n ...", "d/x") == ""
}

test "ignore under a ban narrows its search, and allows nothing" {
  layout = "{ban} ignore fake* y\n"
  expect summary("...\n{layout}", "d/x d/a.pem d/fake.pem d/fakes/a.pem d/y/!")
    == "forbidden d/a.pem"
  expect summary(layout, "d/x fake.pem fakes/a.pem y")
    == "extra d/, extra fake.pem, extra fakes/, extra y"
  expect summary("one of\n **/\n  ignore y\n  x forbidden", "y") == "extra y"
}

test "ignore under a ban hides nothing from other lines, or from an exact name" {
  expect summary("{ban} ignore y\nd/\n *.c", "d/y") == "extra d/y"
  expect summary("...\n**/\n ignore .*\n .env forbidden", "d/.env .git/.env") == "forbidden d/.env"
}

test "a ban with ignore captures only the paths that it searches" {
  layout = "s/\n ...\n \{dir**}/\n  ignore y\n  k forbidden\nt/\n \{dir**}/\n  a"
  expect summary(layout, "s/d/x s/y/k t/a") == "missing t/d/a"
}

test "ignore alone doesn't make a ban" {
  expect summary("**/\n ignore y", "y d/y d/x") == "extra d/x"
}

test "a banned entry counts once against its own alternative" {
  layout = "one of\n all of\n  d/\n   *.c\n  **/\n   *.pem forbidden\n all of\n  d/\n  x"
  expect summary(layout, "d/a.pem") == "closest_is_2 , forbidden d/a.pem"
}

test "a ban in an alternative that isn't picked hides nothing" {
  layout = "d/\n *.c\none of\n **/\n  *.pem forbidden\n x optional"
  expect summary(layout, "d/a.pem") == "extra d/a.pem"
}

test "a ban can use captured values" {
  layout = "\{x}/\n**/\n \{x}.key forbidden"
  expect summary(layout, "a/d/b.key b/c.key") == "forbidden a/d/b.key"
}

test "a folder that a ban can't list is unchecked, even if it's free" {
  expect summary(with_ban("d/"), "d/e/!") == "unreadable d/e/"
}

test "a ban at the top of a layout clears no path that was at fault or unchecked" {
  set_time_limit(120s)
  batch = each(Batch.all)
  for seed in 0..1000 {
    sample = batch.sample(seed)
    layout = sample.top.text()
    plain = "**/\n {["a any", "*.c", "b*/", "* any"][seed % 4]} forbidden\n"
    narrowed = "{plain} ignore {["a", "b*", "*"][seed % 3]}\n"
    paths = sample.with_closed("a/b/")
    before = findings_of(layout, paths).filter(each => each.severity() != :note)
    for banning in [plain + layout, layout + plain, narrowed + layout] {
      after = findings_of(banning, paths)
      cleared = before.filter(each => {
        not after.any(other => other.path == each.path and other.severity() == each.severity())
      })

      expect (banning, paths, cleared.map(report.line)) == (banning, paths, [])
    }
  }
}

// The rest run the real main, and expect all that it prints.

test "a ban searches free and extra folders, and reports an entry once" with scenarios {
  layout = `
    ignore .git/
    README.md
    docs/
    **/ except fixtures/
      *.pem any forbidden
    `
  files = `
    README.md top.pem .git/a.pem docs/a/b/key.pem docs/a/b/page.md docs/a/fixtures/x/fake.pem
    stray/old.pem stray/notes.txt
    `
  lines = `
    docs/a/b/key.pem: extra: *.pem is forbidden (line 5)
    stray/: extra: no line allows this folder
    stray/old.pem: extra: *.pem is forbidden (line 5)
    top.pem: extra: *.pem is forbidden (line 5)
    `
  expect_run(layout, files, broken("4 violations", lines))
}

test "a ban doesn't search what it ignores, or allow it" with scenarios {
  layout = `
    docs/
    **/
      ignore fixtures/
      *.pem any forbidden
    `
  files = "docs/a/page.md docs/a/key.pem docs/fixtures/fake.pem fixtures/fake.pem stray/old.pem"
  lines = `
    docs/a/key.pem: extra: *.pem is forbidden (line 4)
    fixtures/: extra: no line allows this folder
    stray/: extra: no line allows this folder
    stray/old.pem: extra: *.pem is forbidden (line 4)
    `
  expect_run(layout, files, broken("4 violations", lines))
}
