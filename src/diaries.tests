import server/scenarios { wait }
import ./serving { enter, hour, join, with_server }

test "a diary has only its owner's latest entries, even beside a similar name" {
  var diaries = Diaries()
  for n in 0..=300 {
    for name in ["an", "ann", "anna"] { diaries.write(name, n, "{name} wrote {n}.") }
  }

  pages = List.filled_by(max_pages, index => diaries.read("ann", index + 1))
  expect pages.all(page => page.count(" wrote ") == 20 and page.count(" ann wrote ") == 20)
  expect pages[0].ends_with("ann wrote 300.\n(For earlier entries: diary 2)")
  expect pages[14].contains("wrote 1.") and pages[14].ends_with("wrote 20.")
  expect diaries.read("bob", 1) == "That page is blank."
}

test "each diary tells its owner who was really under the hats" with scenarios {
  with_server(() => {
    for name in ["ann", "bob", "cat"] { _ = join(name) }
    _ = enter("ann", "chase straw\ngo palace")
    _ = enter("bob", "chase cap\ngo palace\nswap straw")
    _ = enter("ann", "swap cap")
    expect enter("ann", "diary").contains("I (the Farmer) swapped hats with bob (the Jester).")
    expect enter("bob", "promise king\ndiary")
      .contains("ann (the Farmer) swapped hats with me (the Jester).")
    expect not enter("cat", "diary").contains("swapped")

    wait(hour * 11)
    expect enter("cat", "diary").contains(
      "\"FARMER PROMISES KING A PRIZE TURNIP\"? Really: bob (the Farmer) promised to bring Agnes"
    )
  })
}
