test "the functions that are proved never to panic do restore a save" {
  expect restore_int_keys(Scores<Int>.new(1h).save()).half_life == 1h
  expect restore_text_keys(Scores<Text>.new(1h).save()).half_life == 1h
}
