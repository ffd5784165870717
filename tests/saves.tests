// What a save holds, and how a rota carries on from one.

import json
import turns { Rota }
import ./helpers { credits, restart, rota_of, rota_with, spell }

// Weights of 5 and 2, after one turn.
const sample = `{"version":1,"denominator":"7","members":[`
  + `{"member":"a","weight":"5","suspended":false,"credit":"-2"},`
  + `{"member":"b","weight":"2","suspended":false,"credit":"2"}],"removed":[]}`

test "a save has each member's weight and exact credit" {
  var rota = rota_of([5, 2])
  expect spell(edit rota, 1) == "a"
  expect rota.save() == sample
}

test "a save has suspensions, and removed members with the latest last" {
  var rota = rota_of([5, 3, 2])
  expect spell(edit rota, 2) == "ab"
  rota.suspend("c")
  rota.remove("a")
  rota.remove("b")
  expect rota.save()
    == `{"version":1,"denominator":"10","members":[`
      + `{"member":"c","weight":"2","suspended":true,"credit":"4"}],`
      + `"removed":[{"member":"a","credit":"0"},{"member":"b","credit":"-4"}]}`
}

test "a save names the member that a newcomer replaces, until that's final" {
  var rota = rota_of([5, 3, 2])
  expect spell(edit rota, 1) == "a"
  rota.remove("a")
  rota.add("d", 1)
  expect rota.save().ends_with(
    `{"member":"d","weight":"1","suspended":false,"credit":"-5","replaces":"a"}],"removed":[]}`
  )
  expect rota.save().contains(`"denominator":"10"`) and rota.save().count("replaces") == 1
  expect spell(edit rota, 1) == "b"
  expect not rota.save().contains("replaces")
}

fn heaviest() -> Rota<Int> {
  rota_with([(1, 4611686018427387904), (2, 4611686018427387903)])
}

test "the largest numbers are saved exactly" {
  var rota = heaviest()
  expect rota.next() == 1
  expect rota.save()
    == `{"version":1,"denominator":"9223372036854775807","members":[`
      + `{"member":1,"weight":"4611686018427387904","suspended":false,`
      + `"credit":"-4611686018427387903"},`
      + `{"member":2,"weight":"4611686018427387903","suspended":false,`
      + `"credit":"4611686018427387903"}],"removed":[]}`
}

fn credit(rota: Rota<Text>, member: Text) -> F64? { rota.status(member)?.credit }

test "a restored rota previews, skips and takes turns from where it was" {
  var rota = Rota<Text>.restore(sample)
  expect rota.preview(6).join("") == "baabaa"
  expect rota.skip_cycles(3) == Map.of_pairs([("a", 15), ("b", 6)])
  expect spell(edit rota, 6) == "baabaa"
}

test "restarting after every ten turns doesn't starve light members" {
  var rota = rota_of([90, 9, 1]), steady = rota_of([90, 9, 1]), letters = ""
  for _ in 0..1000 {
    letters.add(spell(edit rota, 10))
    restart(edit rota)
  }

  expect letters == spell(edit steady, 10_000)
  expect ["a", "b", "c"].map(name => letters.count(name)) == [9000, 900, 100]
}

test "suspensions and removed members' credit outlast a restart" {
  var rota = rota_of([5, 3, 2])
  expect spell(edit rota, 2) == "ab"
  rota.suspend("c")
  rota.remove("a")
  rota.remove("b")
  restart(edit rota)
  expect rota.next() is none
  rota.add("d", 1)
  expect credit(rota, "d") == -0.4
  rota.add("a", 5)
  expect credit(rota, "a") == 0.0
  rota.resume("c")
  expect spell(edit rota, 8) == "acacaada"
}

test "a restart doesn't make a replacement final, and the next turn does" {
  var rota = rota_of([5, 3, 2])
  expect spell(edit rota, 1) == "a"
  rota.remove("a")
  rota.add("d", 1)
  restart(edit rota)
  var later = copy rota
  rota.add("a", 5)
  expect credit(rota, "a") == -0.5 and credit(rota, "d") == 0.0

  expect spell(edit later, 1) == "b"
  later.add("a", 5)
  expect credit(later, "a") == 0.0 and credit(later, "d") == -1.0 / 3.0
}

test "the largest numbers are restored exactly" {
  var rota = heaviest()
  expect rota.next() == 1
  restart(edit rota)
  for member in [2, 1, 2, 1] { expect rota.next() == member }
}

test "a rota with no members, or with awkward names, is restored" {
  var rota = rota_of([])
  restart(edit rota)
  expect rota.member_list() == [] and rota.next() is none

  awkward: List<Text> = ["", "\"é\"\\\n"]
  rota.add(awkward[0], 5)
  rota.add(awkward[1], 2)
  restart(edit rota)
  expect rota.member_list() == awkward
  for at in [0, 1, 0, 0, 1, 0, 0] { expect rota.next() == awkward[at] }
}

test "a save can be edited, reordered and indented" {
  edited = json.pretty(
    `{"removed":[],"members":[{"credit":"-2","suspended":false,"weight":"5","member":"a"},`
      + `{"credit":"2","suspended":false,"weight":"10","member":"b"}],`
      + `"denominator":"7","version":1}`
  )
  var rota = Rota<Text>.restore(edited)
  expect spell(edit rota, 6) == "babbab"
}

// README.md gives this way.
test "a member is taken out by moving it to removed, and not by deleting it" {
  deleted = sample.replace(`,{"member":"b","weight":"2","suspended":false,"credit":"2"}`, "")
  expect Rota<Text>.restore(deleted) fails :impossible_credit

  var rota = Rota<Text>.restore(deleted.replace("[]", `[{"member":"b","credit":"2"}]`))
  expect spell(edit rota, 3) == "aaa"
  rota.add("b", 2)
  expect credits(rota) == [-2.0 / 7.0, 2.0 / 7.0]
  expect spell(edit rota, 6) == "baabaa"
}

// Restores the sample with one part of it replaced.
fn edited(part: Str, replacement: Str) -> Rota<Text> {
  expect sample.count(part) == 1
  Rota<Text>.restore(sample.replace(part, replacement))
}

fn with_credits(a: Str, b: Str) -> Text {
  sample.replace(`"credit":"2"`, `"credit":` + json.quote(b)).replace(`"-2"`, json.quote(a))
}

test "each kind of bad save is refused for its own reason" {
  expect Rota<Text>.restore(sample[..sample.size - 1]) fails :not_a_save
  expect edited(`"5"`, "5") fails :not_a_save
  expect edited(`"5"`, `"9223372036854775808"`) fails :not_a_save
  expect Rota<Text>.restore(`{"version":2}`) fails :unknown_version
  expect edited(`"member":"b"`, `"member":"b","replaces":"a"`) fails :duplicate_member
  expect edited("[]", `[{"member":"a","credit":"0"}]`) fails :duplicate_member
  expect edited(`"weight":"2"`, `"weight":"-1"`) fails :negative_weight
  expect edited(
    `"2","suspended":false`,
    `"9223372036854775803","suspended":true`,
  ) fails :too_much_weight
  expect edited(`"7"`, `"0"`) fails :impossible_credit
  expect edited(`"credit":"2"`, `"credit":"3"`) fails :impossible_credit
  expect Rota<Text>.restore(with_credits("-14", "14")) fails :impossible_credit
}

test "a text that isn't a JSON object isn't a save" {
  text =
    each("", "null", "[]", "2", `[{"version":2}]`, `{"version":2`, sample + "x", sample + sample)
  expect Rota<Text>.restore(text) fails :not_a_save
  expect Rota<Text>.restore(concat([sample[..52], [0xff], sample[53..]])) fails :not_a_save
  expect Rota<Text>.restore("[".repeat(100_000)) fails :not_a_save
}

test "a field that's missing, unknown, repeated or null isn't a save" {
  whole = sample.replace("[]", `[{"credit":"0","member":"c"}]`)
  expect Rota<Text>.restore(whole) succeeds
  field = each(
    `"version":1`,
    `"denominator":"7"`,
    sample[31..sample.size - 14],
    `"removed":[{"credit":"0","member":"c"}]`,
    `"member":"a"`,
    `"weight":"5"`,
    `"suspended":false`,
    `"credit":"2"`,
    `"credit":"0"`,
    `"member":"c"`,
  )
  (name, _) = field.cut(':')
  without = whole.replace(field + ",", "").replace("," + field, "")
  expect json.parse(without) succeeds
  expect Rota<Text>.restore(without) fails :not_a_save
  for wrong in [field + `,"note":1`, field + "," + field, name + ":null"] {
    expect json.RawJson.read_json(whole.replace(field, wrong)) is not none
    expect Rota<Text>.restore(whole.replace(field, wrong)) fails :not_a_save
  }
}

test "a field of the wrong form isn't a save" {
  expect edited(`"version":1`, `"version":"1"`) fails :not_a_save
  expect edited(`"version":1`, `"version":"2"`) fails :not_a_save
  expect edited(`"a"`, "1") fails :not_a_save
  expect edited(`"a"`, `"\ud83d"`) fails :not_a_save
  expect edited(`"a"`, `"a","replaces":null`) fails :not_a_save
  expect edited(`"5","suspended":false`, `"5","suspended":"false"`) fails :not_a_save
  expect edited("[]", `[{"member":"c","credit":"0","replaces":"d"}]`) fails :not_a_save
}

test "a number has to be whole, in a string, and fit" {
  number = each(`"7"`, `"5"`, `"-2"`)
  wrong = each("7", `""`, `"-"`, `"7.0"`, `"1e1"`, `" 7"`, `"0x7"`, `"1_0"`)
  expect edited(number, wrong) fails :not_a_save
  expect edited(`"7"`, `"9223372036854775808"`) fails :not_a_save
  expect edited(`"-2"`, `"170141183460469231731687303715884105728"`) fails :not_a_save
}

test "another version is reported whatever the other fields are" {
  version = each("2", "0", "-1", "1.5", "1e400", "99999999999999999999")
  deep = "[".repeat(20_000) + "]".repeat(20_000)
  others = each(`"members":7`, `"x":1,"x":2`, `"x":"\ud83d"`, `"x":` + deep)
  expect Rota<Text>.restore("\{{others},\"version\":{version}\}") fails :unknown_version
  expect edited(`"version":1`, `"version":` + version) fails :unknown_version
}

test "other spellings of the same save are accepted" {
  expect edited(`"version":1`, `"version":1.0`).save() == sample
  expect edited(`"5"`, `"+05"`).save() == sample
  expect edited(`"a"`, `"\u0061"`).save() == sample
  expect Rota<Text>.restore(concat([[0xef, 0xbb, 0xbf], sample, "\r\n"])).save() == sample
}

test "a member can't be named twice in any two places" {
  whole = sample
    .replace(`"a"`, `"a","replaces":"c"`)
    .replace(`"b"`, `"b","replaces":"d"`)
    .replace("[]", `[{"member":"e","credit":"0"},{"member":"f","credit":"0"}]`)
  first = each(`"a"`, `"b"`, `"c"`, `"d"`, `"e"`, `"f"`)
  second = each(`"a"`, `"b"`, `"c"`, `"d"`, `"e"`, `"f"`)
  if first == second {
    expect Rota<Text>.restore(whole) succeeds
  } else {
    expect Rota<Text>.restore(whole.replace(first, second)) fails :duplicate_member
  }
}

test "weights aren't called too heavy if a negative one brings their sum back" {
  heavy = `{"member":"c","weight":"9223372036854775807","suspended":false,"credit":"0"},`
  text =
    sample.replace(`"members":[`, `"members":[` + heavy).replace(`"weight":"2"`, `"weight":"-9"`)
  expect Rota<Text>.restore(text) fails :negative_weight
}

test "credit may reach its limit, in any denominator that fits" {
  expect credit(Rota<Text>.restore(with_credits("-10", "10")), "b") == 10.0 / 7.0
  expect Rota<Text>.restore(with_credits("-11", "11")) fails :impossible_credit
  expect edited(`"7"`, `"-7"`) fails :impossible_credit

  // These credits are a turn and a half, and don't fit in an Int.
  widest = with_credits("-13835058055282163709", "13835058055282163709")
    .replace(`"7"`, `"9223372036854775806"`)
  var rota = Rota<Text>.restore(widest)
  expect rota.save() == widest

  // a earns 5/7 on each turn, so it's ahead until it has missed three.
  expect spell(edit rota, 4) == "bbba"
}

test "removed members count toward the sum of the credits, and toward their limit" {
  expect edited("[]", `[{"member":"c","credit":"1"}]`) fails :impossible_credit
  text = with_credits("-14", "13").replace("[]", `[{"member":"c","credit":"1"}]`)
  expect Rota<Text>.restore(text).save() == text
}

// Checks that these members outlast a restart as the one that stays, the one that's removed, the
// one that's replaced and the newcomer, in each rotation of those parts.
fn expect_restored<Member: Key + Copy + Owned + json.Json>(members: [Member]) {
  for first in 0..4 {
    cast = List.filled_by(4, at => copy members[(first + at) % 4])
    var rota = Rota<Member>.new()
    for at in 0..3 { rota.add(cast[at], 1 + at) }
    _ = rota.next()
    rota.remove(cast[1])
    rota.remove(cast[2])
    rota.add(cast[3], 4)
    var restored = Rota<Member>.restore(rota.save())
    expect restored.member_list() == rota.member_list()
    for at in [2, 1] {
      rota.add(cast[at], 1)
      restored.add(cast[at], 1)
    }

    for member in cast { expect restored.status(member) == rota.status(member) }
  }
}

data Backend<Port> { host: Text, port: Port? }
type Shift = day | night | on_call(Int)

Backend<Port: json.Json> is json.Json
Shift is json.Json

test "members can be anything that JSON can hold" {
  expect_restored<Int>([Int.min_value(), 0, (1 << 53) + 1, Int.max_value()])
  expect_restored<Int?>([none, 0, 1, 2])
  expect_restored<(Text, Bool)>([("a", true), ("a", false), ("", true), ("\u{0}", true)])
  expect_restored<List<u8>>([[], [0], [255], [0, 0]])
  expect_restored<Shift>([:day, :night, :on_call(1), :on_call(2)])
  expect_restored<Backend<u16>>([
    Backend { host: "a", port: none },
    Backend { host: "a", port: 1 },
    Backend { host: "a", port: 2 },
    Backend { host: "b", port: 1 },
  ])
}
