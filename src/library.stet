// What the community has written. Nothing here knows about groups.
import server/store

pub type Label = Text
  where not it.is_blank() and it.char_count() <= 300, "needs 1 to 300 characters"

// A genre has one spelling, so that "Sci-Fi" can't pass for a small genre beside "sci-fi".
pub type Genre = Text
  where 1 <= it.size <= 40 and it.bytes.all(c => c is 'a'..='z' | '0'..='9' | '-'),
    "needs 1 to 40 lower-case letters, digits or hyphens"

pub data Book { title: Label, author: Label, genre: Genre }

pub type Library { pub readonly books: store.Table<Text, Book> = store.Table() }
pub Library is store.Tables

pub fn Library.new() -> Library { Library {} }

pub fn Library.add_book(edit self, id: Str, take book: Book) { @books.insert(id, book) }
