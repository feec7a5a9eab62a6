// The routes for branches and their limits.
import json { Json }
import server/http { Request, Response, SignedIn }
import server/verbs { Verbs }
import ./access { Librarian }
import ./options
import ./paging { Paging }
import ./paper { Limits }
import ./state { database }

pub fn add_routes(edit router: http.Router<Text>) {
  router.read("GET /branches", list)
  router.write("PUT /branches/:name", save)
}

const name_characters = ascii_set("abcdefghijklmnopqrstuvwxyz0123456789-")

pub type BranchName = Text where 1 <= it.size <= 60 and it.bytes.all(b => name_characters.has(b))

data BranchReply is Json { name: Text, limits: Limits }

fn save(by: Librarian, request: Request, name: BranchName, sent: http.Later<Limits>) -> Response {
  options.check_names(request, [])

  // allow(mass-assignment): a librarian sets all of the limits.
  limits = sent.read()
  database.write(request, by.caller, (state, _) => {
    status: u16 = if state.branches.has(name) { 200 } else { 201 }
    state.branches.put(name, limits)
    http.json_of(status, BranchReply { name, limits })
  })
}

data Branches is Json { branches: List<BranchReply>, next: Text? }

fn list(_: SignedIn<Text>, request: Request, paging: Paging) -> Branches {
  database.read(request, state => {
    page = state.branches.all()
      .page(paging.from, paging.limit, (name, limits) => BranchReply { name, limits })
    Branches { branches: page.items, next: page.next }
  })
}
