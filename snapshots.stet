// What a save holds, and how that's written as JSON. README.md gives the format.

import json { Json, RawJson }

// A member's credit is `credit / denominator` turns.
pub data Snapshot<Member> {
  denominator: Int,
  members: List<Present<Member>>,
  removed: List<Removed<Member>>,
}

pub data Present<Member> {
  member: Member,
  weight: Int,
  is_suspended: Bool,
  credit: i128,
  replaces: Member?,
}

pub data Removed<Member> { member: Member, credit: i128 }

// The same, as it's written. Numbers are in strings, since many stores would round them otherwise.
// Members are raw JSON, so that one that's none is written as null, and isn't left out.
data Document {
  version: json.Number,
  denominator: Text,
  members: List<PresentEntry>,
  removed: List<RemovedEntry>,
}

data PresentEntry {
  member: RawJson,
  weight: Text,
  suspended: Bool,
  credit: Text,
  replaces: RawJson?,
}

data RemovedEntry { member: RawJson, credit: Text }

Document is Json

const version = 1

pub fn encode<Member: Json>(snapshot: Snapshot<Member>) -> Text {
  members = snapshot.members.map(present => PresentEntry {
    member: json.encode_raw(present.member),
    weight: "{present.weight}",
    suspended: present.is_suspended,
    credit: present.credit.text(),
    replaces: present.replaces.map(owner => json.encode_raw(owner)),
  })

  removed = snapshot.removed.map(gone => RemovedEntry {
    member: json.encode_raw(gone.member),
    credit: gone.credit.text(),
  })

  json.encode(Document {
    version: json.Number.from_int(version),
    denominator: "{snapshot.denominator}",
    members,
    removed,
  })
}
