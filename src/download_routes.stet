// The routes that send a file for an embosser. Each checks its options inside its read, since the
// proof that none is ignored can't see the calls that were made before that.
import server/http { Request, Response, SignedIn }
import server/verbs { Verbs }
import ./download { Download, PassageQuery }
import ./options
import ./sheet_list
import ./state { database }

pub fn add_routes(edit router: http.Router<Text>) {
  router.read("GET /jobs/:id/volumes/:number", whole_volume)
  router.read("GET /jobs/:id/volumes/:number/remaining", remaining)
  router.read("GET /jobs/:id/volumes/:number/sheets/:list", replacements)
  router.read("GET /books/:id/passage", passage)
}

fn whole_volume(_: SignedIn<Text>, request: Request, id: Str, number: Int) -> Response {
  database.read(request, state => {
    options.check_names_and_no_body(request, [])
    reply(download.whole_volume(state, id, number))
  })
}

fn remaining(_: SignedIn<Text>, request: Request, id: Str, number: Int) -> Response {
  database.read(request, state => {
    options.check_names_and_no_body(request, [])
    reply(download.remaining(state, id, number))
  })
}

fn replacements(_: SignedIn<Text>, request: Request, id: Str, number: Int, list: Str) -> Response {
  database.read(request, state => {
    options.check_names_and_no_body(request, [])
    reply(download.replacements(state, id, number, list))
  })
}

// The names are checked first, so that a misspelled `from` is named and not just missed.
fn passage(
  _: SignedIn<Text>,
  request: Request,
  id: Str,
  sent: http.Later<PassageQuery>,
) -> Response {
  database.read(request, state => {
    options.check_names_and_no_body(request, download.passage_options)
    reply(download.passage(state, id, sent.read()))
  })
}

// An empty file might still feed a sheet, so nothing to send is no content.
fn reply(take wanted: Download?) -> Response {
  claim if wanted is some(sent) {
    result.status == 200 and result.bytes() is some(body) and body == sent.file
  } else {
    result.status == 204
  }

  found = wanted else return http.empty(204)
  name = "{found.source.book.title.first_bytes(160)} - {found.part}.brf"
  http.user_file_download("application/octet-stream", name, found.file)
    .header("x-sheets", sheet_list.text(found.sheet_numbers))
    .header("x-sides", found.source.limits.sides.name)
}
