// The members of the legislature, and their badges.
import unicode
import server/store

// The clerk chooses it, and it stays the same when a badge is replaced.
pub type MemberId = Text where 1 <= it.size <= 64 and it.bytes.all(is_id_byte)

// What a door reads from a badge. It's compared exactly.
pub type Badge = Text
  where 1 <= it.size <= 128 and it.bytes.all(byte => byte is '!'..='~'),
    "must be 1 to 128 ASCII characters, with no spaces"

pub type Name = Text
  where it.char_count() <= 200 and not unicode.trim(it).is_empty(),
    "must be 1 to 200 characters, and not blank"

fn is_id_byte(byte: u8) -> Bool { byte is 'a'..='z' | 'A'..='Z' | '0'..='9' | '-' | '_' }

pub data Member { name: Name, badge: Badge }
pub data MemberIndexes { badge: store.Index<Text> }

pub MemberIndexes is store.Indexes<Text, Member> {
  fn add_keys(edit self, _id: Text, member: Member) { @badge.add_unique(member.badge) }
}

pub type Roll = store.Table<Text, Member, store.InMemory, MemberIndexes>
