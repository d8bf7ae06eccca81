// The staff's side of the cuttings: listing them, editing them and taking them off sale.
import calls { Edit, Seen }
import server/backend { Staff, Tx }
import ../share/cutting { Details }
import ../share/sizes { largest }
import ./access
import ./account { name_of }
import ./state { Cutting, State, Status }

// A cutting's status as staff see it, which also tells whether its box has shipped.
pub type Standing = on_sale | off_sale | claimed | shipped

// The box that a cutting has been claimed for.
pub data Holder { box_id: Text, buyer: Text }

pub data Stocked {
  key id: Text,
  details: Details,
  photo: Text?,
  standing: Standing,
  holder: Holder?,
}

fn stocked(db: State, staff: Staff, id: Str, cutting: Cutting) -> Stocked {
  (standing, holder) = whereabouts(db, staff, cutting.status)
  Stocked { id, details: cutting.details, photo: cutting.photo?.version, standing, holder }
}

fn whereabouts(db: State, staff: Staff, status: Status) -> (Standing, Holder?) {
  match status {
    :on_sale => (:on_sale, none)
    :off_sale => (:off_sale, none)
    :claimed(box_id) => {
      box = access.box(db, staff, box_id)
      holder = Holder { box_id, buyer: name_of(db, box.buyer_id) }
      (if box.stage is :shipped(_) { :shipped } else { :claimed }, holder)
    }
  }
}

export query all(staff: Staff, db: State) -> List<Stocked> {
  access.all_cuttings(db, staff).map(((id, cutting)) => stocked(db, staff, id, cutting))
}

export query one(staff: Staff, db: State, id: Text) -> Stocked {
  stocked(db, staff, id, access.cutting(db, staff, id))
}

// Puts a cutting on sale, and returns its id.
export mutation add(_staff: Staff, edit db: State, edit tx: Tx, details: Details) -> Text {
  check_fits(db, details)
  id = tx.new_id()
  db.cuttings.insert(id, Cutting { details })
  id
}

export mutation update(staff: Staff, edit db: State, id: Text, change: Edit<Details>) -> Details {
  var cutting = access.unclaimed_cutting(db, staff, id)
  cutting.details = change.over(cutting.details)
  check_fits(db, cutting.details)
  db.cuttings.put(id, cutting)
  cutting.details
}

export mutation set_on_sale(staff: Staff, edit db: State, seen: Seen<Stocked>, is_on_sale: Bool) {
  id = seen.value.id
  var cutting = access.unclaimed_cutting(db, staff, id)
  seen.check_unchanged(stocked(db, staff, id, cutting))
  if is_on_sale { check_fits(db, cutting.details) }
  cutting.status = if is_on_sale { :on_sale } else { :off_sale }
  db.cuttings.put(id, cutting)
}

export mutation delete(staff: Staff, edit db: State, seen: Seen<Stocked>) {
  id = seen.value.id
  seen.check_unchanged(stocked(db, staff, id, access.unclaimed_cutting(db, staff, id)))
  db.cuttings.remove(id)
}

fn check_fits(db: State, details: Details) {
  if not db.can_ship(details.space) {
    most = largest(db.settings.sizes).capacity
    fail calls.invalid("That won't fit in the largest box, which holds {most}.", field: "space")
  }
}
