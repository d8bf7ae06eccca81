// Who may see and do what. Queries and mutations get their rows from these functions, and don't
// test the user themselves.
import ./state { Cutting, State }

// Anyone may see these, even without an account. The newest comes first.
pub fn cuttings_on_sale(db: State) -> List<(Text, Cutting)> {
  db.cuttings.all_by(it => it.on_sale).reversed().to_list()
}
