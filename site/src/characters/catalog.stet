// The built-in characters, in the order that they're introduced. A reading is in Roman letters: the
// native one in lower case, and then the Sino-Japanese one in capitals.
import ./character { Character, Part }
import ./figure { Figure, drawn, joined }
import ./shapes {
  big, child, earth, eye, field, fire, inch, left_fire, left_person, left_tree, left_woman, lid,
  moon, mountain, mouth, person, power, roof, root, samurai, speech, stone, sun, sword, ten, tree,
  woman,
}

pub const built_in: List<Character> = [
  kanji("木", "tree", "ki · MOKU", [tree]),
  kanji("口", "mouth", "kuchi · KŌ", [mouth]),
  kanji("人", "person", "hito · JIN", [person]),
  kanji("日", "sun, day", "hi · NICHI", [sun]),
  kanji("本", "book, origin", "moto · HON", [root]),
  kanji("休", "rest", "yasumu · KYŪ", [left_person, tree.within(33, 8, 95, 93)]),
  kanji("十", "ten", "tō · JŪ", [ten]),
  kanji("三", "three", "mittsu · SAN", [drawn(["20,20 80,18", "27,51 73,49", "9,84 91,82"])]),
  kanji("川", "river", "kawa · SEN", [
    drawn(["25,14 25,50 ~24,75 12,89", "52,20 52,77", "81,11 81,92"]),
  ]),
  kanji("山", "mountain", "yama · SAN", [mountain]),
  kanji("月", "moon, month", "tsuki · GETSU", [moon]),
  kanji("明", "bright", "akarui · MEI", [sun.within(11, 20, 37, 72), moon.within(38, 10, 87, 93)]),
  kanji("田", "rice field", "ta · DEN", [field]),
  kanji("力", "power", "chikara · RYOKU", [power]),
  kanji("男", "man", "otoko · DAN", [field.within(23, 8, 77, 46), power.within(13, 48, 83, 94)]),
  kanji("土", "earth, soil", "tsuchi · DO", [earth]),
  kanji("士", "samurai", "SHI", [samurai]),
  kanji("大", "big", "ōkii · DAI", [big]),
  kanji("火", "fire", "hi · KA", [fire]),
  kanji("女", "woman", "onna · JO", [woman]),
  kanji("子", "child", "ko · SHI", [child]),
  kanji("好", "to like", "suki · KŌ", [left_woman, child.within(48, 14, 95, 92)]),
  kanji("文", "writing, sentence", "fumi · BUN", [
    lid,
    drawn(["68,28 ~56,74 11,91", "30,34 ~48,76 91,90"]),
  ]),
  kanji("字", "letter, character", "JI", [roof, child.within(11, 41, 89, 94)]),
  kanji("正", "correct", "tadashii · SEI", [
    drawn(["17,17 84,15", "52,18 52,84", "53,50 80,49", "27,44 27,85", "8,86 92,84"]),
  ]),
  kanji("上", "above", "ue · JŌ", [drawn(["47,11 47,84", "48,45 79,43", "9,86 91,84"])]),
  kanji("下", "below", "shita · KA", [drawn(["9,18 91,16", "47,19 47,92", "54,40 ~66,46 75,57"])]),
  kanji("目", "eye", "me · MOKU", [eye]),
  kanji("石", "stone", "ishi · SEKI", [stone]),
  kanji("右", "right (side)", "migi · U", [
    drawn(["48,7 ~38,52 8,77", "10,31 91,29"]),
    mouth.within(36, 56, 82, 92),
  ]),
  kanji("古", "old", "furui · KO", [ten.within(9, 8, 91, 56), mouth.within(25, 56, 76, 92)]),
  kanji("中", "middle", "naka · CHŪ", [mouth.within(16, 29, 84, 67), drawn(["50,7 50,95"])]),
  kanji("早", "early", "hayai · SŌ", [
    sun.within(26, 9, 74, 52),
    drawn(["9,70 91,68", "50,50 50,95"]).named("ten"),
  ]),
  kanji("白", "white", "shiro · HAKU", [drawn(["51,7 ~47,18 40,27"]), sun.within(24, 27, 76, 92)]),
  kanji("林", "grove", "hayashi · RIN", [left_tree, tree.within(44, 8, 97, 93)]),
  kanji("体", "body", "karada · TAI", [left_person, root.within(33, 8, 95, 93)]),
  kanji("刀", "sword", "katana · TŌ", [sword]),
  kanji("分", "divide, minute", "wakeru · BUN", [
    drawn(["38,11 ~28,36 7,52", "60,9 ~72,36 94,49"]),
    sword.within(16, 52, 73, 93),
  ]),
  kanji("天", "heaven", "ama · TEN", [
    drawn(["13,16 87,14"]),
    drawn(["22,45 78,43", "49,17 ~51,70 11,91", "50,47 ~62,77 91,90"]).named("big"),
  ]),
  kanji("未", "not yet", "MI", [tree_with_bar("26,27 74,25", "10,49 90,47")]),
  kanji("末", "end", "sue · MATSU", [tree_with_bar("10,27 90,25", "26,49 74,47")]),
  kanji("安", "cheap, calm", "yasui · AN", [roof, woman.within(8, 34, 92, 94)]),
  kanji("名", "name", "na · MEI", [
    drawn(["45,6 ~36,26 17,39", "41,19 75,18 ~56,58 8,74", "32,35 ~40,39 46,47"]),
    mouth.within(39, 62, 84, 94),
  ]),
  kanji("加", "add", "kuwaeru · KA", [power.within(7, 9, 50, 91), mouth.within(62, 31, 92, 82)]),
  kanji("仕", "serve", "tsukaeru · SHI", [left_person, samurai.within(35, 12, 95, 86)]),
  kanji("見", "see", "miru · KEN", [
    eye.within(28, 8, 72, 63),
    drawn(["41,62 ~38,84 10,93", "58,61 58,83 ~58,91 68,91 90,91 91,76"]),
  ]),
  kanji("村", "village", "mura · SON", [left_tree, inch.within(47, 8, 95, 92)]),
  kanji("言", "say", "iu · GEN", [speech]),
  kanji("畑", "farm plot", "hatake", [left_fire, field.within(50, 26, 93, 82)]),
  kanji("岩", "boulder", "iwa · GAN", [
    mountain.within(22, 6, 78, 37), stone.within(8, 46, 90, 94),
  ]),
  kanji("品", "goods", "shina · HIN", [
    mouth.within(30, 11, 70, 44), mouth.within(9, 56, 44, 90), mouth.within(56, 56, 91, 90),
  ]),
  kanji("計", "measure", "hakaru · KEI", [speech.within(6, 11, 46, 91), ten.within(50, 8, 95, 94)]),
  kanji("時", "time, hour", "toki · JI", [
    sun.within(9, 22, 32, 74), earth.within(39, 7, 95, 42), inch.within(41, 45, 93, 94),
  ]),
  kanji("校", "school, to proofread", "KŌ", [
    left_tree,
    lid.within(47, 8, 94, 27),
    drawn(["61,35 ~56,45 48,52", "78,34 ~86,41 92,50", "79,53 ~70,82 42,93", "58,56 ~70,82 95,92"]),
  ]),
  kanji("森", "forest", "mori · SHIN", [
    tree.within(17, 5, 83, 49), left_tree.within(6, 50, 45, 95), tree.within(47, 50, 96, 95),
  ]),
  katakana("ト", "to", ["38,9 38,92", "38,40 ~58,46 76,59"]),
  katakana("ル", "ru", ["33,18 33,45 ~32,72 9,87", "56,12 56,85 ~78,76 93,54"]),
  katakana("ツ", "tsu", ["13,24 ~21,34 25,48", "42,16 ~50,26 53,41", "88,19 ~79,75 29,93"]),
  katakana("メ", "me", ["75,10 ~62,66 14,90", "29,34 ~58,50 82,76"]),
  katakana("イ", "i", ["76,9 ~52,40 13,57", "53,37 53,93"]),
  katakana("キ", "ki", ["18,33 80,25", "11,63 89,54", "43,8 56,93"]),
  katakana("マ", "ma", ["10,23 89,21 ~74,50 50,67", "31,49 ~50,64 65,86"]),
]

// A built-in character's id is the character itself.
fn kanji(id: Str, meaning: Str, reading: Str, figures: [Figure]) -> Character {
  Figure { strokes, parts } = joined(figures)
  Character { id, meaning, reading, strokes, parts }
}

// These are here for the proof marks. They stand for sounds, and share no part with a kanji.
fn katakana(id: Str, sound: Str, strokes: [Str]) -> Character {
  Character {
    id,
    meaning: "katakana {sound}",
    reading: sound,
    strokes: drawn(strokes).strokes,
    parts: [],
  }
}

// A tree with a second bar above its own. Only the lengths of the two tell 未 from 末.
fn tree_with_bar(upper: Str, lower: Str) -> Figure {
  figure = drawn([upper, lower, "50,7 50,94", "48,50 ~35,72 10,85", "52,50 ~66,72 91,84"])
  Figure { ..figure, parts: [Part { name: "tree", strokes: [1, 2, 3, 4] }] }
}
