// What a save holds, and how that's written as JSON. README.md gives the format.

import json { Json, RawJson }
import ./accounts { Account }
import ./drift { is_bounded, max_accounts }

// Why a text wasn't restored. README.md says just when each applies.
pub type RestoreProblem =
  | not_a_save
  | unknown_version
  | duplicate_member
  | negative_weight
  | too_much_weight
  | impossible_credit

pub RestoreProblem is Shown {
  fn text(self) -> Text {
    match self {
      :not_a_save => "that isn't a saved rota"
      :unknown_version => "the save's version isn't {version}"
      :duplicate_member => "the save names a member twice"
      :negative_weight => "the save has a negative weight"
      :too_much_weight => "the save's weights add up to more than an Int can hold"
      :impossible_credit => "the save's credit is impossible"
    }
  }
}

// A member's credit is `credit / denominator` turns.
pub data Snapshot<Member> {
  denominator: Int,
  members: List<Present<Member>>,
  removed: List<Removed<Member>>,
}

pub data Present<Member> {
  member: Member,
  weight: Int,
  is_suspended: Bool,
  credit: i128,
  replaces: Member?,
}

pub data Removed<Member> { member: Member, credit: i128 }

// The same, as it's written. Numbers are in strings, since many stores would round them otherwise.
// Members are raw JSON, so that one that's none is written as null, and isn't left out.
data Document {
  version: json.Number,
  denominator: Text,
  members: List<PresentEntry>,
  removed: List<RemovedEntry>,
}

data PresentEntry {
  member: RawJson,
  weight: Text,
  suspended: Bool,
  credit: Text,
  replaces: RawJson?,
}

data RemovedEntry { member: RawJson, credit: Text }

Document is Json

const version = 1

pub fn encode<Member: Json>(snapshot: Snapshot<Member>) -> Text {
  members = snapshot.members.map(present => PresentEntry {
    member: json.encode_raw(present.member),
    weight: "{present.weight}",
    suspended: present.is_suspended,
    credit: present.credit.text(),
    replaces: present.replaces.map(owner => json.encode_raw(owner)),
  })

  removed = snapshot.removed.map(entry => RemovedEntry {
    member: json.encode_raw(entry.member),
    credit: entry.credit.text(),
  })

  json.encode(Document {
    version: json.Number.from_int(version),
    denominator: "{snapshot.denominator}",
    members,
    removed,
  })
}

// Reads a save, and checks only its version and its form.
pub fn decode<Member: Json + Owned>(text: [u8]) -> Snapshot<Member> fails RestoreProblem {
  document = json.decode_strict<Document>(text) catch _ {
    fail if names_other_version(text) { :unknown_version } else { :not_a_save }
  }

  if is_other_version(document.version) { fail :unknown_version }

  members = document.members.map(entry => Present<Member> {
    member: read_member<Member>(entry.member),
    weight: read_int(entry.weight),
    is_suspended: entry.suspended,
    credit: read_credit(entry.credit),
    replaces: if entry.replaces is some(owner) { some(read_member<Member>(owner)) } else { none },
  })

  removed = document.removed.map(entry => Removed<Member> {
    member: read_member<Member>(entry.member),
    credit: read_credit(entry.credit),
  })

  Snapshot { denominator: read_int(document.denominator), members, removed }
}

// Another version's fields could be anything, so this takes any JSON object.
fn names_other_version(text: [u8]) -> Bool {
  options = json.Options { allow_duplicates: true, keep_deeper_raw: true }
  parsed = json.parse_with(text, options) catch _ { return false }
  fields = parsed.root().as_object() else return false
  fields.any(field => {
    field.name == "version"
      and field.value.value() is :number(digits)
      and json.Number.of(digits) is some(number)
      and is_other_version(number)
  })
}

fn is_other_version(number: json.Number) -> Bool {
  number.compare(json.Number.from_int(version)) != 0
}

fn read_member<Member: Json + Owned>(raw: RawJson) -> Member fails RestoreProblem {
  json.decode_strict<Member>(raw.text()) catch _ { fail :not_a_save }
}

fn read_int(digits: Str) -> Int fails RestoreProblem { digits.to_int() else fail :not_a_save }

// A credit of more than a turn may not fit in an Int.
fn read_credit(digits: Str) -> i128 fails RestoreProblem {
  i128.parse(digits) catch _ { fail :not_a_save }
}

// What a snapshot needs to be restored. These are only for claims, and are never compiled.

pub spec fn Snapshot.has_no_name_twice<Member: Key>(self) -> Bool {
  (every i, first in @members {
    every j, second in @members {
      first.replaces != some(second.member)
        and (i == j or first.member != second.member)
        and (i == j or first.replaces is none or first.replaces != second.replaces)
    }
  })
    and (every i, first in @removed {
      every j, second in @removed { i == j or first.member != second.member }
    })
    and every entry in @removed {
      every present in @members {
        present.member != entry.member and present.replaces != some(entry.member)
      }
    }
}

pub spec fn Snapshot.has_valid_weights(self) -> Bool {
  not @has_negative_weight() and not @has_too_much_weight()
}

pub spec fn Snapshot.has_negative_weight(self) -> Bool {
  any present in @members { present.weight < 0 }
}

pub spec fn Snapshot.has_too_much_weight(self) -> Bool {
  @members.sum(present => present.weight) > Int.max_value()
}

pub spec fn Snapshot.has_possible_credit(self) -> Bool {
  @denominator > 0 and @credits().size <= max_accounts and is_bounded(@credits(), @denominator)
}

pub spec fn Snapshot.credits(self) -> [Int] {
  @members.map(present => present.credit) + @removed.map(entry => entry.credit)
}

pub spec fn Present.is_for(self, account: Account) -> Bool {
  @weight == account.weight and @is_suspended == account.is_suspended and @credit == account.credit
}
