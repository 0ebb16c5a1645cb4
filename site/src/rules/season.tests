test "days run on into the months on either side" {
  expect [-1, 0, 27, 28].map(day => Season.winter.day_and_month(day))
    == ["31 January", "1 February", "28 February", "1 March"]
  expect [-2, 29, 30].map(day => Season.summer.day_and_month(day))
    == ["30 May", "30 June", "1 July"]
}
