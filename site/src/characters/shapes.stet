// The components of the built-in characters, in the stroke order that Japanese schools teach. Each
// is drawn as it stands alone, or else where it goes on the left or at the top of a character.
import ./figure { drawn, joined }

pub const tree =
  drawn(["14,33 86,31", "50,8 50,93", "48,34 ~36,62 10,79", "52,34 ~66,62 91,77"]).named("tree")

pub const left_tree =
  drawn(["7,35 40,33", "27,8 27,93", "26,36 ~19,58 6,73", "31,47 ~36,51 40,57"]).named("tree")

pub const person = drawn(["50,12 ~50,62 10,88", "49,42 ~62,74 91,87"]).named("person")
pub const left_person = drawn(["33,9 ~26,35 7,54", "23,37 23,93"]).named("person")

pub const mouth = drawn(["20,27 25,78", "21,29 80,27 74,76", "25,73 75,72"]).named("mouth")

pub const sun =
  drawn(["27,14 27,88", "27,16 73,14 73,89", "27,49 72,48", "27,83 72,82"]).named("sun")

pub const eye = drawn([
  "28,11 28,91", "28,13 72,11 72,92", "28,37 71,36", "28,61 71,60", "28,86 71,85",
]).named("eye")

pub const moon = drawn([
  "33,11 33,50 ~32,78 15,92",
  "33,13 74,11 74,92 63,86",
  "34,36 73,35",
  "33,59 73,58",
]).named("moon")

pub const field = drawn([
  "16,22 20,84", "17,24 84,22 80,85", "50,24 50,78", "19,51 81,50", "20,80 80,79",
]).named("field")

pub const fire = drawn([
  "19,32 ~25,42 27,54", "81,28 ~75,40 65,50", "49,9 ~53,70 12,90", "50,50 ~63,78 91,89",
]).named("fire")

pub const left_fire = drawn([
  "9,34 ~11,44 10,55", "44,29 ~41,38 35,45", "26,10 ~29,68 7,90", "28,61 ~35,67 40,76",
]).named("fire")

pub const mountain = drawn(["50,12 50,79", "18,40 18,82 82,79", "83,38 82,88"]).named("mountain")

pub const stone =
  joined([drawn(["13,19 88,17", "45,20 ~36,54 8,76"]), mouth.within(35, 53, 82, 90)]).named("stone")

pub const power = drawn(["16,35 82,32 ~81,70 69,90 56,82", "49,8 ~50,66 12,91"]).named("power")
pub const sword = drawn(["16,21 83,19 ~82,66 69,89 56,81", "47,22 ~45,68 12,90"]).named("sword")

pub const woman =
  drawn(["45,8 ~38,40 26,62 ~58,72 82,91", "69,38 ~60,82 16,92", "8,38 92,36"]).named("woman")

pub const left_woman =
  drawn(["26,9 ~22,40 13,62 ~30,70 43,83", "39,38 ~34,76 8,91", "5,39 47,35"]).named("woman")

pub const child =
  drawn(["25,14 74,12 51,34", "50,34 ~57,64 51,92 38,86", "9,54 91,52"]).named("child")

pub const roof = drawn(["50,6 50,20", "16,22 13,40", "16,23 87,21 79,37"]).named("roof")

pub const ten = drawn(["10,47 90,45", "50,9 50,93"]).named("ten")
pub const big = drawn(["12,38 88,36", "49,8 ~51,68 11,91", "50,41 ~62,76 91,90"]).named("big")
pub const earth = drawn(["24,45 76,43", "50,12 50,83", "9,85 91,83"]).named("earth")
pub const samurai = drawn(["9,43 91,41", "50,11 50,84", "25,86 75,84"]).named("samurai")
pub const inch = drawn(["10,34 90,32", "66,8 66,92 50,85", "26,51 ~35,58 40,68"]).named("inch")
pub const lid = drawn(["50,7 50,25", "10,27 90,25"]).named("lid")

pub const speech = joined([
  drawn(["44,6 57,13", "11,24 89,23", "29,39 71,38", "29,53 71,52"]),
  mouth.within(27, 67, 73, 93),
]).named("speech")

pub const root = joined([tree, drawn(["34,74 66,73"])]).named("root")
