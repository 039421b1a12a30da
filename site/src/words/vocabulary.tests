test "there are twenty words or more, and the four marks come first" {
  ids = supplied.map(one => one.id)
  expect ids.size >= 20 and ids[..4] == ["トル", "ツメ", "イキ", "ママ"]
  for id in ["校正", "大文字", "日本", "三日", "川口", "女子"] { expect ids.has(id) }
}

test "each word is spelled with its own characters, and has its own prompt" {
  for one in supplied {
    expect one.characters.map(character => character.id).join("") == one.id
  }

  expect Set.of(supplied.map(one => one.meaning)).size == supplied.size
}
