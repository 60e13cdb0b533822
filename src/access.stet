// Who may see and do what. Queries and mutations get their rows from these functions, and don't
// test the user themselves.
import server/backend { User }
import ./state { State, Supplier }

// Everyone who has been invited may read the register.
pub fn all_suppliers(db: State, _user: User) -> List<Supplier> { db.suppliers.all().values() }
