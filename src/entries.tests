import ./gathering { Leaf }

const a1r = Page { signature: "A", leaf: Leaf { number: 1 }, side: :front }

test "a scan may have its image's name" {
  expect read("A1r") == :bare(a1r)
  expect read(each("A1r = 7.tif", "A01r=7.tif", " A1r\u{a0}=\t7.tif\u{3000}", "\u{feff}A1r =7.tif"))
    == :named(:page(a1r), "7.tif")
}

test "a name is kept exactly" {
  name = each("7.TIF", "retakes/[7].tif", "caf\u{e9}", "cafe\u{301}", "caf\u{fffd}", "reject")
  expect read("A1r = {name}") == :named(:page(a1r), name)
  expect read("reject {name}") == :rejection(name, "")
}

test "a name is one word without = or control characters" {
  name = each("", "my scan", "my\u{a0}scan", "a=b", "=a", "a\u{1b}", "a\u{7f}b", "\u{9b}a")
  expect read("A1r = {name}") == :unreadable
}

test "a name needs a label and an =" {
  expect read(each("= 7.tif", "cover = 7.tif", "A1 r = 7.tif", "A1r 7.tif")) == :unreadable
}

test "an extra's label is some words in square brackets" {
  expect read("[ front \u{a0}\tcover ]=1.tif") == :named(:extra("front cover"), "1.tif")
  expect read("[scale = 1:1 (cm)] = [1]") == :named(:extra("scale = 1:1 (cm)"), "[1]")
  expect read("[A1r] = 1.tif") == :named(:extra("A1r"), "1.tif")

  label = each("[]", "[ \u{a0}]", "[a [b]", "[a] b]", "[a] [b]", "[a", "a]", "[", "[a]r")
  expect read("{label} = 1.tif") == :unreadable
}

test "an extra needs a name" {
  expect read(each("[spine]", "[spine] =", "[a=b]", "[spine] 1.tif")) == :unreadable
}

test "a rejection's reason has its spaces tidied" {
  expect read("reject\u{a0}7.tif \t out \u{2009}of\tfocus ") == :rejection("7.tif", "out of focus")
  expect read("reject A1r = 7.tif") == :rejection("A1r", "= 7.tif")
}

test "a rejection needs its word and a name" {
  expect read(each("reject", "reject = 7", "reject a=b", "reject \u{1b}", "Reject 7", "rejected 7"))
    == :unreadable
}

test "a gathering may be signed reject" {
  expect read("reject1r = 7.tif") == :named(:page(Page { ..a1r, signature: "reject" }), "7.tif")
}

test "a line that isn't UTF-8 can't be read" {
  // The last would be UTF-8 without the byte-order mark in its middle.
  bad = each<List<u8>>([0xe9], [0xc3], [0xc3, 0xef, 0xbb, 0xbf, 0xa9])
  expect read(concat(["A1r = caf", bad])) == :unreadable
  expect read(concat(["reject 7.tif caf", bad])) == :unreadable
}
