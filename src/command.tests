test "a key is read however it's copied from its notice" (room_id: Int, thread: Int) {
  key = seat_key.KeyMaker().key_for(room_id, thread)
  notice = key.notice()
  shown = notice.words().filter(word => word.size >= 12)
  expect shown.size == 2
  for word in shown {
    expect parse("back {word}") == :back(key)
    expect parse("back {word[..12]}") == :back(key)
  }

  expect parse(notice.cut_text(" and type ").1 else panic("no command")) == :back(key)
}
