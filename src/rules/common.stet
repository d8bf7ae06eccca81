// What the rules on several subjects ask.
import server/private_rows { Private }
import server/saved_state { Tx }
import ../roles { Role }
import ../state { SavedBox }

// These are about whoever made the change.
pub fn is_staff(tx: Tx) -> Bool { tx.role >= Role.staff.rank() }
pub fn is_maker(tx: Tx) -> Bool { tx.role >= Role.admin.rank() }

pub fn is_being_packed(box: SavedBox?) -> Bool { box?.stage is some(:packing(_)) }

// main.stet claims that only the rules can reach this.
pub fn inside<T: Copy + Owned>(row: Private<T>?) -> T? {
  stored = try row
  copy stored.read(private_rows.read_as(stored.owner))
}
