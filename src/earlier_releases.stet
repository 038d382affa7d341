// How to read what earlier releases saved. They gave reviews and votes no turn. Of a book's moves
// they kept only the time of the last, as its `moved_at`, and not the genre that it left.
part of library

// What `saved_turn` reads as in their rows. Real turns start at 1.
const unnumbered: Turn = 0

// No time has this many microseconds, so taking it from one gives a turn before every real one.
const past_any_time = 1 << 62

// What they saved came before all that has a real turn, in order of time.
fn turn_by_time(at: Moment) -> Turn { at.micros() - past_any_time }

fn turn_of(saved: Turn, at: Moment) -> Turn {
  if saved == unnumbered { turn_by_time(at) } else { saved }
}

pub fn Review.turn(self) -> Turn { turn_of(@saved_turn, @posted_at) }

pub fn Vote.turn(self) -> Turn { turn_of(@saved_turn, @cast_at) }

// If one of them moved the book, returns a stand-in for the genre that it had, and the turn at
// which it left. No real genre has a space, so the book is alone in this one. The move is put after
// all else that was saved in that instant.
fn Book.forgotten_genre(self, id: Str) -> (Text, Turn)? {
  ("before {id}", turn_by_time(try @moved_at) + 1)
}
