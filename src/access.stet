// Who may see and do what. Queries and mutations get their rows from these functions, and don't
// test the user themselves.
import calls
import server/backend { Staff }
import ../share/shop_settings { Settings }
import ./roles { Role }
import ./state { Cutting, State }

// Anyone may see these, even without an account. The newest comes first.
pub fn cuttings_on_sale(db: State) -> List<(Text, Cutting)> {
  db.cuttings.all_by(it => it.on_sale).reversed().to_list()
}

pub fn all_cuttings(db: State, _staff: Staff) -> List<(Text, Cutting)> {
  db.cuttings.all().reversed().to_list()
}

pub fn cutting(db: State, _staff: Staff, id: Str) -> Cutting {
  db.cuttings.get(id) else fail calls.not_found("That cutting has been deleted.")
}

pub fn settings(db: State, staff: Staff) -> Settings {
  if staff.role < Role.admin.rank() {
    fail calls.forbidden("Only the maker can change the shop's settings.")
  }

  db.settings
}
