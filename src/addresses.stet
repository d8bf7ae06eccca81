// A buyer's own address.
import calls { Edit }
import server/backend { User }
import server/private_rows { Private }
import ../share/address { Address }
import ./access
import ./state { State }
import ./valid { keeps_debts, keeps_packed_boxes }

export query mine(user: User, db: State) -> Address? { access.address(db, user, user.id) }

// allow(mass-assignment): A buyer may set every part of their own address.
export mutation save(user: User, edit db: State, change: Edit<Address?>) -> Address? {
  claim keeps_packed_boxes(old db, db)
  claim keeps_debts(old db, db)

  address = change.over(access.address(db, user, user.id))
    else fail calls.invalid("Enter the name and the address that your boxes should go to.")
  db.addresses.put(user.id, Private(user.id, address))
  address
}
