// What the page is saying about the last move, and which punch it's picking out.
import ./words { Notice }

// This is none when nothing has just happened.
pub var latest: Notice? = none

// The position of the punch that's picked out on every board.
pub var spotlight: Int? = none

pub fn tell(take notice: Notice?) { @latest = notice }

// A failed check picks out a punch, but only for as long as it's being talked about.
pub fn change_subject(take notice: Notice?) {
  if @latest?.tone == :bad { @spotlight = none }
  @latest = notice
}

pub fn pick_out(index: Int?) { @spotlight = index }

pub fn toggle_spotlight(index: Int) {
  @spotlight = if @spotlight == index { none } else { index }
}

pub fn is_dimmed(index: Int) -> Bool { @spotlight is some(lit) and lit != index }

pub fn forget() {
  @latest = none
  @spotlight = none
}
