test "each title begins at its own number of coins" {
  (least, most, title) = each(
    (0, 29, "Ash Sweeper"),
    (30, 44, "Wood Carrier"),
    (45, 59, "Stoker"),
    (60, 74, "Keeper of the Baths"),
    (75, 108, "Vulcan's Favorite"),
  )
  expect verdict(least).0 == title and verdict(most).0 == title
}
