test "a file with a word, a note or her seal is a notebook, even if she couldn't open it" {
  text = each(
    page.write([], Grammar(), 7),
    "1 = ka",
    "1 = ka\n\u{0}",
    "1\t= ka\n2\t= mi\n",
    "1\t= ka\nmi\n",
    "\u{feff}# hill dialect\r\n",
    "oops\n 1,000=bel\n",
    "1 = ka\n1 = mi\n",
    "1\tka\n2 = mi\n",
    "1\tka\n# check this one\n",
  )

  expect could_be_notebook(text.bytes) and sentence_for(text.bytes) == :notebook
  expect sentence_for(concat(["5 = f", [0xfc], "nf\n"])) == :notebook
}

test "a table isn't a notebook, and nor is a file with nothing of a notebook's" {
  text = each(
    "",
    "\n\n",
    "shopping",
    "@echo off\nx = 1\n",
    "1\tka\n2\t# mi\n3\t@seal su\n4\t4 = lo\n",
    "1\tka\n2\t=mi\n",
    "1\t= ka\r\n2\tmi\r\n",
  )

  expect not could_be_notebook(text.bytes) and sentence_for(text.bytes) == :not_a_table
  expect sentence_for(concat([[0xff, 0, 0xfe], "\n#\n5=x\n"])) == :not_a_table
}
