// The supplied words, in the order that they're introduced. The proof marks come first.
import ../characters/catalog { built_in }
import ../characters/character { Character }
import ./word { Word }

pub const supplied: List<Word> = [
  word("トル", "delete", "toru"),
  word("ツメ", "close up", "tsume"),
  word("イキ", "let it stand", "iki"),
  word("ママ", "leave as it is", "mama"),
  word("校正", "proofreading", "kōsei"),
  word("文字", "letter", "moji"),
  word("大文字", "capital letter", "ōmoji"),
  word("日本", "Japan", "nihon"),
  word("三日", "three days", "mikka"),
  word("川口", "river mouth", "kawaguchi"),
  word("女子", "girl", "joshi"),
  word("男子", "boy", "danshi"),
  word("本文", "main text", "honbun"),
  word("見本", "sample", "mihon"),
  word("字体", "form of a letter", "jitai"),
  word("上下", "top and bottom", "jōge"),
  word("トルツメ", "delete and close up", "torutsume"),
  word("名字", "surname", "myōji"),
  word("休日", "holiday", "kyūjitsu"),
  word("人口", "population", "jinkō"),
  word("火山", "volcano", "kazan"),
  word("時計", "clock", "tokei"),
  word("森林", "woodland", "shinrin"),
  word("日本人", "Japanese person", "nihonjin"),
]

// A supplied word's id is the word itself.
fn word(id: Str, meaning: Str, reading: Str) -> Word {
  var characters = List<Character>()
  for letter in id.chars {
    characters.push(
      built_in.first_where(one => one.id == "{letter}") else panic("no such character")
    )
  }

  Word { id, meaning, reading, characters }
}
