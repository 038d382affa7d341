// The catalog's routes. Only moderators add or correct books, since a clique that could choose its
// own genre would make a small one to hide in.
import error
import json { Json }
import server/http { Anyone, Created, Reply, Request, Response, Staff }
import server/verbs { Verbs }
import ./access
import ./library { Book, BookDetails }
import ./paging { PageWanted }
import ./state { database }

pub fn add_routes(edit router: http.Router<Text>) {
  router.write("POST /books", add)
  router.write("PUT /books/:id", correct)
  router.read("GET /books", list)
  router.read("GET /books/:id", show)
}

data BookView is Json { id: Text, title: Text, author: Text, genre: Text }

fn view(id: Str, book: Book) -> BookView {
  BookView { id, title: book.title, author: book.author, genre: book.genre }
}

fn add(caller: Staff<Text>, request: Request, new: BookDetails) -> Response {
  database.write(request, caller, (state, tx) => {
    access.require_moderator(tx)
    id = tx.new_id()
    state.library.add_book(id, new)
    Created(view(id, state.library.book(id))).respond()
  })
}

fn correct(caller: Staff<Text>, request: Request, id: Str, new: BookDetails) -> Response {
  database.write(request, caller, (state, tx) => {
    access.require_moderator(tx)
    state.library.correct_book(id, new)
    http.json_of(200, view(id, state.library.book(id)))
  })
}

fn show(_: Anyone, id: Str) -> BookView {
  view(id, error.found(database.state().library.books.get(id)))
}

data BookPage is Json { books: List<BookView>, next: Text? }

fn list(_: Anyone, request: Request, wanted: PageWanted) -> BookPage {
  database.read(request, state => {
    page = state.library.books.all().page(wanted.from, wanted.limit, (id, book) => view(id, book))
    BookPage { books: page.items, next: page.next }
  })
}
