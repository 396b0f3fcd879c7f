// A member's own mailing address. It's blank if they haven't given one.
import calls { Edit }
import server/backend { User }
import server/private_rows { Private }
import ./access
import ./seeds { Address }
import ./state { State }

export query mine(user: User, db: State) -> Address { access.own_address(db, user) }

export mutation update(user: User, edit db: State, change: Edit<Address>) -> Address {
  address = change.over(access.own_address(db, user))
  save(edit db, user, address)
  address
}

pub fn save(edit db: State, user: User, address: Address) {
  db.addresses.put(user.id, Private(user.id, address))
}
