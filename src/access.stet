// Who is calling, and what they may do. Each handler takes one of the callers declared here.
import codec
import error
import server/auth
import server/config
import server/http { SignedIn }
import server/verbs { NoDatabase }
import ./role { Role }
import ./state { database, Ingredient, State }

// Admins' tokens come from a setting, and everyone else's from the store.
pub fn sign_in(admins: config.Tokens, request: http.SignInRequest) -> auth.SignIn<Text> {
  if auth.verify_token(request.bearer(), admins) is some(proof) {
    return auth.by_proof(proof, Role.admin.rank)
  }

  auth.by_hash(request.bearer(), hash => {
    (id, user) =
      database.state().users.find(it => it.token_hash, codec.hex(hash)) else return :unknown
    :found(id, user.role.rank)
  })
}

fn permit(by: SignedIn<Text>, allowed: [Role]) {
  if not allowed.any(role => role.rank == by.role) {
    fail error.forbidden("your role may not do this", code: "wrong_role")
  }
}

pub check Admin { pub by: SignedIn<Text> }

pub Admin is verbs.Caller<Text> {
  checks = ["not supplier", "not formulator", "not reviewer"]
  fn admit(take by: SignedIn<Text>, _given: (), edit _tx: NoDatabase) -> Admin {
    permit(by, [:admin])
    Admin { by }
  }
}

pub check Supplier { pub by: SignedIn<Text> }

pub Supplier is verbs.Caller<Text> {
  checks = ["not formulator", "not reviewer", "not admin"]
  fn admit(take by: SignedIn<Text>, _given: (), edit _tx: NoDatabase) -> Supplier {
    permit(by, [:supplier])
    Supplier { by }
  }
}

pub check Formulator { pub by: SignedIn<Text> }

pub Formulator is verbs.Caller<Text> {
  checks = ["not supplier", "not reviewer", "not admin"]
  fn admit(take by: SignedIn<Text>, _given: (), edit _tx: NoDatabase) -> Formulator {
    permit(by, [:formulator])
    Formulator { by }
  }
}

pub check Reviewer { pub by: SignedIn<Text> }

pub Reviewer is verbs.Caller<Text> {
  checks = ["not supplier", "not formulator", "not admin"]
  fn admit(take by: SignedIn<Text>, _given: (), edit _tx: NoDatabase) -> Reviewer {
    permit(by, [:reviewer])
    Reviewer { by }
  }
}

// Anyone who works for the company.
pub check Employee { pub by: SignedIn<Text> }

pub Employee is verbs.Caller<Text> {
  checks = ["not supplier"]
  fn admit(take by: SignedIn<Text>, _given: (), edit _tx: NoDatabase) -> Employee {
    permit(by, [:formulator, :reviewer, :admin])
    Employee { by }
  }
}

// A user of any role.
pub check AnyUser { pub by: SignedIn<Text> }

pub AnyUser is verbs.Caller<Text> {
  checks = []
  fn admit(take by: SignedIn<Text>, _given: (), edit _tx: NoDatabase) -> AnyUser { AnyUser { by } }
}

// The supplier whose ingredients are the only ones that this caller may see, if they're limited.
pub fn only_supplier(by: SignedIn<Text>) -> Text? {
  if by.role == Role.supplier.rank { by.id } else { none }
}

// Another supplier's ingredient gets 404, as if it didn't exist.
pub fn ingredient(state: State, by: SignedIn<Text>, id: Str) -> Ingredient {
  claim if succeeds and by.role == Role.supplier.rank { result.supplier == by.id }

  found = error.found(state.ingredients.get(id))
  if only_supplier(by) is some(supplier) and supplier != found.supplier { fail error.not_found() }
  found
}
